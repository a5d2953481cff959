import test_tabs { css, open_tab }
import ../rules/helpers { numbered, tidy_winter }
import ../rules/readings { Reading, Readings }
import ../rules/season { Month }
import ./tabs { add_up_statement, open_readings, open_text, open_tidy, text_of, window }

with test_tabs

test "a file replaces the made-up winter, and can be saved again" {
  tab = open_tidy()
  expect text_of(tab, "#source") == "winter.csv"
  expect tab.name_of(window(1106)) == "1106: ₩115,950"
  tab.click("Save CSV")
  expect tab.downloads().map(file => file.text()) == [readings_file.write(tidy_winter())]
}

test "a bad file is refused with its reason, and changes nothing" {
  tab = open_tidy()
  open_text(tab, "bad.csv", "home,month,kwh,vacant\n9901,March,5,no\n")
  expect tab.is_visible("bad.csv wasn't opened. On line 2, this tower has no home 9901.")
  expect text_of(tab, "#source") == "winter.csv"
  expect tab.name_of(window(1106)) == "1106: ₩115,950"
}

test "another winter has other bills, and the first comes back after a file" {
  tab = open_tab("/")
  first = text_of(tab, "#headline")
  tab.click("Make up another")
  expect text_of(tab, "#source") == "Made-up winter no. 2" and text_of(tab, "#headline") != first
  open_text(tab, "winter.csv", readings_file.write(tidy_winter()))
  tab.click("Make up another")
  expect text_of(tab, "#headline") == first
}

test "a file with one working meter, or with wild readings, is still drawn and adds up" {
  has_more = each(false, true)
  var records = Readings()
  for month in Month.all {
    records.set(numbered(1701), month, Reading { kwh: 99_999 })
    if has_more {
      for number in [101, 306, 1006] { records.set(numbered(number), month, Reading { kwh: 1 }) }
    }
  }

  tab = open_readings(records)
  tab.click("Brush +12% and up")
  tab.click("All winter")
  tab.click(window(1701))
  expect add_up_statement(tab) == 7 * 9_704_300
  tab.click(window(802))
  expect text_of(tab, "#verdict") == "It has no month that was both heated and metered."
  expect tab.count(css(".home .unheated")) == 0 and not tab.screen().contains("NaN")
}
