import test_tabs { css, wait }
import ../rules/helpers { numbered, tidy_winter }
import ../rules/readings { Reading }
import ./tabs { open_readings, open_tidy, text_of }

with test_tabs

test "brushing the excess lists each run, costliest first, and outlines it on the facade" {
  var records = tidy_winter()
  for (number, kwh) in [(1608, 1400), (1708, 1600), (1808, 1450), (2005, 1500), (2105, 1500)] {
    records.set(numbered(number), :january, Reading { kwh })
  }

  tab = open_readings(records)
  expect tab.count(css(".run")) == 0
  tab.click("Brush +12% and up")
  expect text_of(tab, ".place") == "Line 08, floors 16 to 18 | Line 03, floors 5 to 8"
  expect text_of(tab, ".runs b") == "+45% | +25%"
  expect text_of(tab, ".runs small") == "₩140,650 extra | ₩100,880 extra"
  expect tab.count(css(".run")) == 2
  expect tab.attribute(css(".run", text: "1"), "transform")
    == tab.attribute(css("#home-1808"), "transform")
  expect tab.attribute(css(".run:has(+ .run) rect"), "height") == "63"
  tab.click(css(".place", text: "Line 08, floors 16 to 18"))
  expect text_of(tab, "#home-title") == "Home 1708"
}

test "a run shows which months it had an excess in, and isn't listed in the others" {
  tab = open_tidy()
  tab.click("Brush +12% and up")
  expect tab.attribute(css(".history .bright"), "data-tip") == "January: +25%"
  tab.click("February")
  expect text_of(tab, "#no-runs").starts_with("No three") and tab.count(css(".run")) == 0
}

test "a run's excess in each month shows when it has the keyboard's focus" {
  tab = open_tidy()
  tab.click("Brush +12% and up")
  tab.focus(css("input[aria-label='Greatest excess']"))
  tab.press("tab")
  wait(1s)
  expect tab.is_focused(css(".runs button"))
  expect tab.is_visible("Oct 0%, Nov 0%, Dec 0%, Jan +25%, Feb 0%, Mar 0%, Apr 0%")
}

test "a failed meter isn't part of a run, and nor are homes with no excess" {
  var records = tidy_winter()
  records.set(numbered(703), :january, Reading { kwh: none })
  tab = open_readings(records)
  tab.type("Least excess", "-10")
  expect text_of(tab, "#no-runs").starts_with("No three")
}
