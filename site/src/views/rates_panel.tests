import test_tabs { css, open_tab }
import ../rules/helpers { even_readings, tidy_winter }
import ../rules/readings { Reading }
import ../rules/season { Month }
import ../rules/tower
import ./tabs { open_readings, open_tidy, statement_lines, text_of, window }

with test_tabs

const truth_switch = "Show what this made-up winter really hides"

test "each exposure shows what it adds in the month, and how many readings that rests on" {
  tab = open_tidy()
  expect text_of(tab, ".rates b")
    == "+₩19,400 | +₩29,100 | +₩24,250 | +₩3,880 | +₩6,790 | +₩7,760 | +₩10,670 | +₩14,550"
  expect text_of(tab, ".rates .neighbor small") == "8 readings | 4 readings | 4 readings"
  expect (tab.attribute(css(".rates li:last-child .estimate"), "style") else "").contains("50%")
  tab.click("April")
  expect tab.texts(css(".rates b"))[1] == "+₩7,857"

  // Month by month, a roof adds 48, 133, 261, 300, 205, 177 and 81 kWh.
  tab.click("All winter")
  expect tab.texts(css(".rates b"))[1] == "+₩116,885"
  expect not tab.is_visible(truth_switch)
}

test "an exposure that no home has is unknown, and not free" {
  tab = open_readings(even_readings(900))
  expect text_of(tab, ".rates .neighbor b") == "Unknown | Unknown | Unknown"
}

test "with no readings from the south wing, what facing west or east adds is unknown" {
  var records = tidy_winter()
  for home in tower.homes.filter(home => home.wing() == :south) {
    for month in Month.all { records.set(home, month, Reading { kwh: none }) }
  }

  tab = open_readings(records)
  expect text_of(tab, ".rates b")
    == "+₩19,400 | +₩29,100 | +₩24,250 | Unknown | Unknown | +₩7,760 | +₩10,670 | +₩14,550"

  // A sheltered home uses 1,040 kWh in one wing and 1,070 in the other.
  tab.click(window(802))
  expect statement_lines(tab)[1..3]
    == ["Heat for a sheltered home +₩102,335", "Expected bill ₩106,735"]
}

test "the planted faults are the runs that were found, and are hidden again for a new winter" {
  tab = open_tab("/")
  tab.click("All winter")
  tab.click("Brush +12% and up")
  tab.click(truth_switch)
  planted = tab.texts(css(".faults b")).map(place => "{place.first_bytes(7)}")
  found = tab.texts(css(".place")).map(place => "{place.first_bytes(7)}")
  expect planted.size == 3 and Set.of(found) == Set.of(planted)
  tab.click("January")

  // A roof really adds 0.4 kWh for each of January's 663.4 degree days.
  expect tab.texts(css(".rates small"))[1] == "really +₩25,705"
  tab.click("Make up another")
  expect tab.count(css(".faults")) == 0 and not tab.is_checked(truth_switch)
}
