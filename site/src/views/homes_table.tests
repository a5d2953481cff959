import test_tabs { css }
import ../rules/helpers { troubled_winter }
import ./tabs { open_readings, open_tidy, text_of }

with test_tabs

test "the table lists the selected homes, and opens one" {
  tab = open_tidy()
  tab.click("Brush +12% and up")
  expect tab.count(css(".homes tbody button")) == 4
  tab.type("Find a home", "703")
  expect text_of(tab, ".homes tbody td") == "703 | West | In a run | ₩105,280 | ₩130,500 | +25%"
  tab.click(css(".homes tbody button"))
  expect text_of(tab, "#home-title") == "Home 703" and tab.is_focused(css("#home-title"))
}

test "failed meters and unheated homes can be looked up, and are never mixed" {
  tab = open_tidy()
  tab.type("Find a home", "failed")
  expect text_of(tab, ".homes tbody button") == "1207 | 610"
  tab.type("Find a home", "unheated")
  expect text_of(tab, ".homes tbody button") == "1502 | 1006"
  tab.click("All winter")
  tab.type("Find a home", "1502")
  expect text_of(tab, ".homes tbody td").starts_with("1502 | West | Unheated for 2 months | ")
}

test "over the winter, a home's unheated and failed months are counted apart" {
  tab = open_readings(troubled_winter())
  tab.click("All winter")
  for (number, note) in [
    (1010, "Unheated for 6 months, Failed meter for 1 month"),
    (1210, "Failed meter for 7 months"),
    (1211, "Unheated for 7 months"),
  ] {
    tab.type("Find a home", "{number}")
    expect tab.texts(css(".homes tbody td"))[..3] == ["{number}", "East", note]
  }
}

test "the greatest excess comes first, and a selection is listed even from a later page" {
  tab = open_tidy()
  expect tab.texts(css(".homes tbody button"))[..4].sorted() == ["503", "603", "703", "803"]
  tab.click("Next page")
  tab.click("Brush +12% and up")
  expect tab.count(css(".homes tbody button")) == 4
}

test "the last column is clear of the table's edge" {
  tab = open_tidy()
  tab.resize(1440, 900)
  table = tab.bounding_box(css(".homes table"))
  excess = tab.bounding_box(css(".homes tbody tr:first-child .percent"))
  expect table.x + table.width - (excess.x + excess.width) >= 8.0
}
