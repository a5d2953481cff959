import test_tabs { css, open_tab }
import ../rules/helpers { troubled_winter }
import ./tabs { open_readings, text_of, window }

with test_tabs

test "over the winter, an unheated neighbor counts once, and a failed meter not at all" {
  tab = open_readings(troubled_winter())
  tab.click("All winter")
  tab.click(window(1110))
  expect text_of(tab, "#counts span") == "2 outside walls | 2 unheated neighbors"
  expect text_of(tab, ".side.left small") == "unheated in Nov | failed meter in Mar"
  expect text_of(tab, ".side.right small") == "failed meter in Feb"
  expect text_of(tab, ".side.above small") == "failed meter in Oct, Nov, Dec, Jan, Feb, Mar, Apr"
  expect text_of(tab, ".side.below small")
    == "unheated in Oct, Nov, Dec, Jan, Feb, Mar | failed meter in Apr"
  expect text_of(tab, ".side .unheated b") == "1109 | 1010"
  expect text_of(tab, ".side .failed b") == "1109 | 1111 | 1210 | 1010"

  // 1108 is across the stairwell from 1109.
  for number in [1310, 1108] {
    tab.click(window(number))
    expect text_of(tab, "#counts span") == "2 outside walls | 0 unheated neighbors"
  }
}

test "each month counts its own unheated neighbors, and has a line for just those" {
  tab = open_readings(troubled_winter())
  tab.click(window(1110))
  for (month, count, lines) in [
    ("October", "1 unheated neighbor", "Unheated home below"),
    ("November", "2 unheated neighbors", "Unheated home next door | Unheated home below"),
    ("February", "1 unheated neighbor", "Unheated home below"),
    ("March", "1 unheated neighbor", "Unheated home below"),
    ("April", "0 unheated neighbors", ""),
  ] {
    tab.click(month)
    expect text_of(tab, "#counts span") == "2 outside walls | {count}"
    expect text_of(tab, ".waterfall .neighbor dt") == lines
  }
}

test "the words for an outside wall are clear of the edges of their box" {
  tab = open_tab("/")
  tab.resize(each(1440, 390), 900)
  tab.click(window(1201))
  (box, words) = (tab.bounding_box(css(".left .open")), tab.bounding_box(css(".left .open span")))
  expect words.x - box.x >= 6.0 and box.x + box.width - (words.x + words.width) >= 6.0
}
