import test_tabs { css, open_tab }
import ../rules/helpers {
  blank, empty_home, even_readings, high, level_winter, numbered, tidy_winter,
}
import ../rules/readings { Reading, Readings }
import ../rules/season { Month }
import ../rules/tower
import ./tabs { open_readings, open_tidy, statement_lines, text_of, window }

with test_tabs

const truth_switch = "Show what this made-up winter really hides"

test "each exposure shows what it adds in the month, and the homes and readings behind that" {
  tab = open_tidy()
  expect text_of(tab, ".rates b")
    == "+₩19,400 | +₩29,100 | +₩24,250 | +₩3,880 | +₩6,790 | +₩7,760 | +₩10,670 | +₩14,550"
  expect text_of(tab, ".rates .neighbor small")
    == "6 homes, 8 readings | 3 homes, 4 readings | 3 homes, 4 readings"
  expect tab.texts(css(".rates small"))[1] == "12 homes, 84 readings"
  expect (tab.attribute(css(".rates li:last-child .estimate"), "style") else "").contains("50%")
  tab.click("April")
  expect tab.texts(css(".rates b"))[1] == "+₩7,857"

  // Month by month, a roof adds 48, 133, 261, 300, 205, 177 and 81 kWh.
  tab.click("All winter")
  expect tab.texts(css(".rates b"))[1] == "+₩116,885"
  expect not tab.is_visible(truth_switch)
}

test "the opening January has these eight rates" {
  expect text_of(open_tab("/"), ".rates b")
    == "+₩19,303 | +₩20,176 | +₩14,259 | +₩5,820 | +₩8,245 | +₩10,282 | +₩11,737 | +₩12,804"
}

test "an exposure that no home has is unknown, and not free" {
  tab = open_readings(even_readings(900))
  expect text_of(tab, ".rates .neighbor b") == "Unknown | Unknown | Unknown"
}

test "one household's use isn't blamed on the only empty home, however long that was empty" {
  var records = level_winter([([1106, 1206, 1306], high)])
  for month in each([Month.january][..], Month.all[..]) {
    records.set(numbered(1006), month, empty_home)
  }

  tab = open_readings(records)
  expect text_of(tab, ".rates .neighbor b") == "Unknown | Unknown | Unknown"
  tab.click(window(1106))
  expect text_of(tab, "#counts span") == "2 outside walls | 1 unheated neighbor"
  expect statement_lines(tab)[2..]
    == ["Expected bill ₩101,400", "Unexplained +₩29,100", "Billed ₩130,500"]
  tab.click(window(1006))
  expect tab.count(css(".share")) == 0
  tab.click("Brush +12% and up")
  expect text_of(tab, ".place, .runs small") == "Line 06, floors 11 to 13 | ₩87,300 extra"
}

test "seven readings from one home are one home" {
  tab = open_readings(level_winter([([1006], empty_home)], months: Month.all))
  expect text_of(tab, ".rates .neighbor small")
    == "2 homes, 14 readings | 1 home, 7 readings | 1 home, 7 readings"
}

test "a thrifty household isn't told that the empty home above saved it money" {
  tab = open_readings(level_winter([([1006], empty_home), ([906], Reading { kwh: 800 })]))
  tab.click(window(906))
  expect statement_lines(tab)[2..]
    == ["Expected bill ₩101,400", "Unexplained −₩19,400", "Billed ₩82,000"]
}

// Three homes are empty, and the three above them have these readings.
fn above_three_vacancies(first_two: Reading, third: Reading) -> Readings {
  level_winter([([1002, 1006, 1010], empty_home), ([1102, 1106], first_two), ([1110], third)])
}

test "three homes are enough for a rate, and one of ₩0 is still known" {
  tab = open_readings(above_three_vacancies(Reading { kwh: 1150 }, Reading { kwh: 1150 }))
  expect text_of(tab, ".rates .neighbor b") == "₩0 | ₩0 | +₩14,550"
  expect text_of(tab, ".rates li:last-child small") == "3 homes, 3 readings"
}

test "a rate is unknown if one of its three homes has no reading" {
  tab = open_readings(above_three_vacancies(Reading { kwh: 1150 }, blank))
  expect text_of(tab, ".rates .neighbor b") == "₩0 | ₩0 | Unknown"
  tab.click(window(1106))
  expect statement_lines(tab)[2..4] == ["Expected bill ₩101,400", "Unexplained +₩14,550"]
}

test "an unheated neighbor's rate is unknown if the readings would make it a saving" {
  tab = open_readings(above_three_vacancies(Reading { kwh: 850 }, Reading { kwh: 850 }))
  expect text_of(tab, ".rates .neighbor b") == "₩0 | ₩0 | Unknown"
  tab.click(window(1106))
  expect statement_lines(tab)[2..4] == ["Expected bill ₩101,400", "Unexplained −₩14,550"]
}

test "with no readings from the south wing, what facing west or east adds is unknown" {
  var records = tidy_winter()
  for home in tower.homes.filter(home => home.wing() == :south) {
    for month in Month.all { records.set(home, month, Reading { kwh: none }) }
  }

  // That leaves two vacancies, with four homes next door, but only two above and two below.
  tab = open_readings(records)
  expect text_of(tab, ".rates b")
    == "+₩19,400 | +₩29,100 | +₩24,250 | Unknown | Unknown | +₩7,760 | Unknown | Unknown"

  // A sheltered home uses 1,040 kWh in one wing and 1,070 in the other.
  tab.click(window(802))
  expect statement_lines(tab)[1..3]
    == ["Heat for a sheltered home +₩102,335", "Expected bill ₩106,735"]
}

test "the planted faults are the runs that were found, and are hidden again for a new winter" {
  tab = open_tab("/")
  tab.click("All winter")
  tab.click("Brush +12% and up")
  tab.click(truth_switch)
  planted = tab.texts(css(".faults b")).map(place => "{place.first_bytes(7)}")
  found = tab.texts(css(".place")).map(place => "{place.first_bytes(7)}")
  expect planted.size == 3 and Set.of(found) == Set.of(planted)
  tab.click("January")

  // A roof really adds 0.4 kWh for each of January's 663.4 degree days.
  expect tab.texts(css(".rates small"))[1] == "really +₩25,705"
  tab.click("Make up another")
  expect tab.count(css(".faults")) == 0 and not tab.is_checked(truth_switch)
}
