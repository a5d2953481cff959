import test_tabs { open_tab }
import ../rules/helpers { tidy_winter }
import ./tabs { open_text, open_tidy, text_of, window }

with test_tabs

test "a file replaces the made-up winter, and can be saved again" {
  tab = open_tidy()
  expect text_of(tab, "#source") == "winter.csv"
  expect tab.name_of(window(1106)) == "1106: ₩115,950"
  tab.click("Save CSV")
  expect tab.downloads().map(file => file.text()) == [readings_file.write(tidy_winter())]
}

test "a bad file is refused with its reason, and changes nothing" {
  tab = open_tidy()
  open_text(tab, "bad.csv", "home,month,kwh,vacant\n9901,March,5,no\n")
  expect tab.is_visible("bad.csv wasn't opened. On line 2, this tower has no home 9901.")
  expect text_of(tab, "#source") == "winter.csv"
  expect tab.name_of(window(1106)) == "1106: ₩115,950"
}

test "another winter has other bills, and the first comes back after a file" {
  tab = open_tab("/")
  first = text_of(tab, "#headline")
  tab.click("Make up another")
  expect text_of(tab, "#source") == "Made-up winter no. 2" and text_of(tab, "#headline") != first
  open_text(tab, "winter.csv", readings_file.write(tidy_winter()))
  tab.click("Make up another")
  expect text_of(tab, "#headline") == first
}
