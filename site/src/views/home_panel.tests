import test_tabs { css }
import ../rules/helpers {
  blank, empty_home, high, level_winter, numbered, tidy_winter, troubled_winter,
}
import ../rules/readings { Kwh, Reading }
import ../rules/readings_file
import ../rules/season { Month }
import ../rules/tower
import ./tabs { add_up_statement, open_readings, open_tidy, statement_lines, text_of, window }

with test_tabs

test "clicking a home explains its bill" {
  tab = open_tidy()
  tab.click(window(1501))
  expect text_of(tab, ".home-panel hgroup > *") == "Home 1501 | Floor 15, facing west"
  expect text_of(tab, "#verdict")
    == "It used 1,320 kWh in January, just what its exposure explains."
  expect text_of(tab, "#counts span") == "3 outside walls | 1 unheated neighbor"
  expect text_of(tab, ".side") == "Outside wall | 1502 unheated | 1601 heated | 1401 heated"
  expect statement_lines(tab) == [
    "Standing charge +₩4,400",
    "Heat for a sheltered home +₩97,000",
    "Corner wall +₩19,400",
    "Faces west +₩3,880",
    "Unheated home next door +₩7,760",
    "Expected bill ₩132,440",
    "Billed ₩132,440",
  ]

  tab.click("February")
  expect text_of(tab, "#counts span") == "3 outside walls | 0 unheated neighbors"
  expect tab.count(css(".waterfall .neighbor")) == 0
  tab.click("All winter")
  expect text_of(tab, ".side.right") == "1502 unheated in Dec, Jan"
  tab.click(window(1602))
  expect statement_lines(tab).has("Unheated home below +₩27,160")
}

test "an excess is shown after the expected bill, with a bar that starts there" {
  tab = open_tidy()
  tab.click(window(603))
  expect text_of(tab, "#verdict")
    == "It used 1,300 kWh in January, 25% more than its exposure explains."
  expect statement_lines(tab)[3..]
    == ["Expected bill ₩105,280", "Unexplained +₩25,220", "Billed ₩130,500"]
  style = tab.attribute(css(".waterfall .excess"), "style") else ""
  expect style.contains("--left: 80.7%") and style.contains("--width: 19.3%")
}

test "a vacant home with a failed meter is billed the average, and isn't a cold neighbor" {
  tab = open_tidy()
  tab.click(window(609))
  expect text_of(tab, ".side") == "Stairwell | 610 failed meter | 709 heated | 509 heated"
  expect text_of(tab, "#counts span") == "2 outside walls | 0 unheated neighbors"
  tab.click(css(".side.right button"))
  expect text_of(tab, "#verdict").starts_with("Its meter failed in January")
  expect tab.is_visible("No reading, so set to the average")
    and tab.count(css(".excess, .saving")) == 0
  expect statement_lines(tab)[..4] == [
    "Standing charge +₩4,400",
    "Heat for a sheltered home +₩97,000",
    "Faces east +₩6,790",
    "Expected bill ₩108,190",
  ]
}

test "an empty home pays for its frost guard, unless its heating was left on" {
  var records = tidy_winter()
  records.set(numbered(306), :january, Reading { kwh: 1000, is_vacant: true })
  tab = open_readings(records)
  tab.click(window(1006))
  expect text_of(tab, "#verdict")
    == "It stood empty and unheated in January. Its frost guard used 30 kWh."
  expect add_up_statement(tab) == 7310
  expect statement_lines(tab)[1] == "Frost guard while unheated +₩2,910"
  tab.click(window(306))
  expect text_of(tab, ".side.below") == "Open passage"
  expect text_of(tab, "#verdict").ends_with(
    "20% less than its exposure explains. It was listed as vacant, but its heating was on."
  )

  tab.click("February")
  expect text_of(tab, "#verdict").ends_with("in February, just what its exposure explains.")
}

test "the arrow keys move across a stairwell, and stop at the roof" {
  tab = open_tidy()
  tab.focus(window(1311))
  for key in ["right", "up", "left", "down", "down"] { tab.press(key) }
  expect text_of(tab, "#home-title") == "Home 1211" and tab.is_focused(window(1211))
  tab.click(window(2004))
  for key in ["up", "right"] { tab.press(key) }
  expect text_of(tab, "#home-title") == "Home 2005"
}

test "two homes' bills are compared cause by cause" {
  tab = open_tidy()
  tab.click(window(1106))
  tab.click("Compare")
  expect text_of(tab, "#verdict") == "Now click another home, to see why their bills differ."
  tab.click(window(603))
  expect text_of(tab, "#verdict") == "It paid ₩130,500 in January, and 1106 paid ₩115,950."
  expect statement_lines(tab) == [
    "Faces west +₩3,880",
    "Unheated home below −₩14,550",
    "Expected difference −₩10,670",
    "Unexplained +₩25,220",
    "Difference in the bills ₩14,550",
  ]

  // The lines add up for an empty home too, and when there's no difference at all.
  tab.click(window(1006))
  expect add_up_statement(tab) == 7310 - 115_950
  tab.click(window(1207))
  tab.click("February")
  expect add_up_statement(tab) == 0 and tab.count(css(".pinned")) == 1
  tab.click("Stop comparing")
  expect tab.is_visible("Expected bill") and tab.count(css(".pinned")) == 0
}

test "the chosen home is outlined, and its winter is judged by the months that it was heated" {
  tab = open_tidy()
  tab.click("All winter")
  tab.click(window(1502))
  expect text_of(tab, "#verdict")
    == "In the 5 months that it was heated and metered, it used just what its exposure explains."
  expect ["x", "y"].map(name => tab.attribute(css(".outline"), name) else "") == ["78", "199"]
}

test "a winter's verdict leaves out both the unheated months and the failed ones" {
  tab = open_readings(troubled_winter())
  tab.click("All winter")
  for (number, opening) in [
    (1110, "Over the winter it used just what"),
    (1111, "In the 6 months that it was heated and metered, it used just what"),
    (1109, "In the 5 months that it was heated and metered, it used just what"),
    (1010, "It has no month that was both heated and metered."),
  ] {
    tab.click(window(number))
    expect text_of(tab, "#verdict").starts_with(opening)
  }
}

test "two homes are compared over the whole winter, each with its own months' neighbors" {
  tab = open_tidy()
  tab.click("All winter")
  tab.click(window(1106))
  tab.click("Compare")
  tab.click(window(1602))

  // Both had an empty home below in January, but only 1602 had one in December.
  expect statement_lines(tab).has("Unheated home below +₩12,610")
  bills = text_of(tab, "#verdict")
    .words()
    .list()
    .filter(word => word.starts_with("₩"))
    .map(word => tabs.read_won(word.replace(".", "")))
  expect add_up_statement(tab) == bills[0] - bills[1]
}

test "in an October with the heating hardly on, no home is expected to use less than nothing" {
  var records = tidy_winter()
  for home in tower.homes {
    kwh: Kwh = (records.get(home, :october).kwh else 0) / 40
    records.set(home, :october, Reading { kwh })
  }

  tab = open_readings(records)
  tab.click("October")
  tab.click(window(806))
  expect statement_lines(tab)[1..4]
    == ["Heat for a sheltered home +₩97", "Expected bill ₩4,497", "Unexplained +₩194"]
  expect text_of(tab, "#verdict")
    == "It used 3 kWh in October, 200% more than its exposure explains."
}

const unknown_below = "The cost of an unheated home below is unknown. Whatever that added to the bill of 1106 is in the unexplained line."

test "an explanation names an exposure whose cost is unknown" {
  var records = level_winter([([1106, 1206, 1306], high)])
  for month in each([Month.january][..], Month.all[..]) {
    records.set(numbered(1006), month, empty_home)
  }

  tab = open_readings(records)
  tab.click(window(1106))
  expect text_of(tab, ".unknown-costs") == unknown_below

  // A comparison names them for both of its homes.
  tab.click("Compare")
  tab.click(window(906))
  expect tab.texts(css(".unknown-costs")) == [
    "The cost of an unheated home above is unknown. Whatever that added to the bill of 906 is in the unexplained line.",
    unknown_below,
  ]

  tab.click(window(1206))
  expect text_of(tab, ".unknown-costs") == unknown_below
}

test "an unknown cost is named only for months in which the home had it, and was heated and metered" {
  var records = level_winter([([1006, 1007], empty_home), ([906], blank)])
  records.set(numbered(1206), :march, empty_home)
  records.set(numbered(1105), :april, empty_home)
  for (number, month) in [(1005, Month.april), (1107, Month.january), (1306, Month.march)] {
    records.set(numbered(number), month, blank)
  }

  tab = open_readings(records)
  for (number, period, opening) in [
    (1106, "January", "The cost of an unheated home below is unknown."),
    (1106, "February", ""),
    (
      1106,
      "All winter",
      "The cost of an unheated home above and an unheated home below is unknown.",
    ),
    (906, "January", ""),
    (906, "All winter", ""),
    (1006, "January", ""),
  ] {
    tab.click(window(number))
    tab.click(period)
    expect text_of(tab, ".unknown-costs").cut_text(" Whatever").0 == opening
  }
}

test "any exposure is named if its cost is unknown, and none is if it's known" {
  var records = tidy_winter()
  tab = open_readings(records)
  tab.click(window(1501))
  expect tab.count(css(".unknown-costs")) == 0

  // With readings from line 1 alone, every home has a corner and faces west, and one has a roof.
  for home in tower.homes.filter(home => home.line != 1) {
    for month in Month.all { records.set(home, month, blank) }
  }

  tabs.open_text(tab, "one line.csv", readings_file.write(records))
  tab.click(window(1701))
  expect text_of(tab, ".unknown-costs")
    .starts_with("The cost of a corner wall, a roof overhead and facing west is unknown.")
}
