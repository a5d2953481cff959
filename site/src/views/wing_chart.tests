import test_tabs { css }
import ../rules/helpers { numbered, top_floor_away }
import ../rules/readings { Reading }
import ./tabs { lit_count, open_readings, open_tidy, text_of }

with test_tabs

test "each wing shows its median, for the lens and the other brushes" {
  tab = open_tidy()
  expect text_of(tab, ".wing .title") == "Faces west | Faces south | Faces east"
  expect text_of(tab, ".wing .figure") == "₩105,280 | ₩101,400 | ₩108,190"
  expect tab.attribute(css("#wing-chart [data-home='1612']"), "cy") == "34"
  expect tab.attribute(css("[aria-label='West wing'] .median"), "d") == "M0 132.6h168"
  tab.type("Lowest floor", "20")
  expect text_of(tab, ".wing .figure") == "₩144,080 | ₩101,400"
  tab.click("Unexplained")
  expect text_of(tab, ".wing .figure") == "0% | 0%"
}

test "clicking a wing selects it, and clicking it again lets it go" {
  tab = open_tidy()
  tab.click("East wing")
  expect text_of(tab, "#selection") == "70 homes in the east wing"
  expect tab.count(css("#home-909.unlit")) == 0 and tab.count(css("#home-908.unlit")) == 1
  tab.press_in("West wing", "enter")
  expect lit_count(tab) == 74
  tab.click("West wing")
  expect lit_count(tab) == 228
}

test "a wing's median bill for the winter isn't lowered by homes that stood empty for some of it" {
  tab = open_readings(top_floor_away())
  tab.click("All winter")
  tab.type("Lowest floor", "22")
  expect text_of(tab, ".wing .figure") == "₩641,900"
}

test "a home that stood empty for some of the winter still counts toward the median excess" {
  var records = top_floor_away()
  for number in [2205, 2206, 2207] { records.set(numbered(number), :march, Reading { kwh: 1440 }) }
  tab = open_readings(records)
  tab.click("All winter")
  tab.click("Unexplained")
  tab.type("Lowest floor", "22")
  expect text_of(tab, ".wing .figure") == "+10%"
}
