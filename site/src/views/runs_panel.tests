import test_tabs { BrowserTab, css, open_tab, wait }
import ../rules/helpers {
  blank, empty_home, high, level_winter, numbered, run_unread_in_february, tidy_winter,
}
import ../rules/readings { Reading, Readings }
import ../rules/readings_file
import ../rules/season { Month }
import ./tabs { lit_count, open_readings, open_tidy, text_of }

with test_tabs

test "brushing the excess lists each run, costliest first, and outlines it on the facade" {
  var records = tidy_winter()
  for (number, kwh) in [(1608, 1400), (1708, 1600), (1808, 1450), (2005, 1500), (2105, 1500)] {
    records.set(numbered(number), :january, Reading { kwh })
  }

  tab = open_readings(records)
  expect tab.count(css(".run")) == 0
  tab.click("Brush +12% and up")
  expect text_of(tab, ".place") == "Line 08, floors 16 to 18 | Line 03, floors 5 to 8"
  expect text_of(tab, ".runs b") == "+45% | +25%"
  expect text_of(tab, ".runs small") == "₩140,650 extra | ₩100,880 extra"
  expect tab.count(css(".run")) == 2
  expect tab.attribute(css(".run", text: "1"), "transform")
    == tab.attribute(css("#home-1808"), "transform")
  expect tab.attribute(css(".run:has(+ .run) rect"), "height") == "63"
  tab.click(css(".place", text: "Line 08, floors 16 to 18"))
  expect text_of(tab, "#home-title") == "Home 1708"
}

test "a run shows which months it had an excess in, and isn't listed in the others" {
  tab = open_tidy()
  tab.click("Brush +12% and up")
  expect tab.attribute(css(".history .bright"), "data-tip") == "January: +25%"
  tab.click("February")
  expect text_of(tab, "#no-runs").starts_with("No three") and tab.count(css(".run")) == 0
}

test "a run's excess in each month shows when it has the keyboard's focus" {
  tab = open_tidy()
  tab.click("Brush +12% and up")
  tab.focus(css("input[aria-label='Excess below']"))
  tab.press("tab")
  wait(1s)
  expect tab.is_focused(css(".runs button"))
  expect tab.is_visible("Oct 0%, Nov 0%, Dec 0%, Jan +25%, Feb 0%, Mar 0%, Apr 0%")
}

test "a failed meter isn't one of a run's three homes, and nor is a home with no excess" {
  var records = tidy_winter()
  records.set(numbered(703), :january, Reading { kwh: none })
  tab = open_readings(records)
  tab.type("Least excess", "-10")
  expect listed(tab)
    == "Line 03, floors 5 to 8 | +25% | ₩75,660 extra | Passes over 703 (failed meter)"

  records.set(numbered(603), :january, blank)
  tabs.open_text(tab, "two failed.csv", readings_file.write(records))
  expect text_of(tab, "#no-runs").starts_with("No three")
}

fn open_brushed(records: Readings) -> BrowserTab {
  tab = open_readings(records)
  tab.click("Brush +12% and up")
  tab
}

fn listed(tab: BrowserTab) -> Text { text_of(tab, ".place, .runs b, .runs small, .passed-over") }

test "a run passes over a failed meter or an empty home, which isn't lit or counted" {
  (reading, why) = each((blank, "failed meter"), (empty_home, "unheated"))
  tab = open_brushed(level_winter([([503, 603, 803, 903], high), ([703], reading)]))
  expect listed(tab) == "Line 03, floors 5 to 9 | +30% | ₩116,400 extra | Passes over 703 ({why})"
  expect lit_count(tab) == 4 and tab.count(css("#home-703.unlit")) == 1

  // The outline goes round all five floors.
  expect tab.attribute(css(".run"), "transform") == tab.attribute(css("#home-903"), "transform")
  expect tab.attribute(css(".run rect"), "height") == "105"
}

test "a home that's passed over has no part in the run's other months" {
  var records = level_winter([([503, 603, 803], high), ([703], blank)])
  for (number, kwh) in [(603, 1100), (703, 1900), (803, 1400)] {
    records.set(numbered(number), :february, Reading { kwh: readings.Kwh(kwh) })
  }

  // With 703's +90%, February's median would be +25%.
  expect open_brushed(records).attribute(css(".runs button"), "data-tip")
    == "Oct 0%, Nov 0%, Dec 0%, Jan +30%, Feb +10%, Mar 0%, Apr 0%"
}

test "a run has a dash for a month in which none of its own homes was metered" {
  tab = open_brushed(run_unread_in_february())
  expect text_of(tab, ".place, .runs small") == "Line 03, floors 5 to 8 | ₩87,300 extra"
  expect text_of(tab, ".history span") == "J | –"
  expect tab.attribute(css(".runs button"), "data-tip") == "Jan +30%, Feb –"
}

test "a run doesn't pass over a home that used what's expected" {
  expect listed(open_brushed(level_winter([([503, 603, 803, 903], high)]))) == ""
}

test "a run passes over two homes in a row, but not three" {
  two = open_brushed(level_winter([([503, 803, 903], high), ([603, 703], blank)]))
  expect listed(two)
    == "Line 03, floors 5 to 9 | +30% | ₩87,300 extra | Passes over 603 (failed meter), 703 (failed meter)"
  three = open_brushed(level_winter([([503, 903, 1003], high), ([603, 703, 803], blank)]))
  expect listed(three) == ""
}

test "a run begins and ends on homes with an excess, and needs three of them" {
  three = open_brushed(level_winter([([503, 603, 703], high), ([403, 803], blank)]))
  expect listed(three) == "Line 03, floors 5 to 7 | +30% | ₩87,300 extra"
  two = open_brushed(level_winter([([503, 703], high), ([403, 603, 803], blank)]))
  expect listed(two) == ""
}

test "a winter's run passes over a home only if it has no heated and metered month" {
  var records = level_winter([([503, 603, 803, 903], high), ([703], blank)], months: Month.all)
  dead = open_brushed(records)
  dead.click("All winter")
  expect listed(dead)
    == "Line 03, floors 5 to 9 | +30% | ₩814,800 extra | Passes over 703 (failed meter)"

  records.set(numbered(703), :april, Reading { kwh: 1000 })
  mended = open_brushed(records)
  expect listed(mended)
    == "Line 03, floors 5 to 9 | +30% | ₩116,400 extra | Passes over 703 (failed meter)"
  mended.click("All winter")
  expect listed(mended) == ""
}

test "a home that's passed over is said to be unheated, unread or both, in the chosen period" {
  var records = level_winter(
    [([503, 703, 1003], high), ([603, 803], empty_home), ([903], blank)],
    months: Month.all,
  )
  records.set(numbered(803), :april, Reading { kwh: 0, is_vacant: true })
  tab = open_brushed(records)
  for (period, why) in [
    ("January", "unheated"),
    ("April", "failed meter"),
    ("All winter", "unheated and failed meter"),
  ] {
    tab.click(period)
    expect text_of(tab, ".passed-over")
      == "Passes over 603 (unheated), 803 ({why}), 903 (failed meter)"
  }
}

test "in the opening January, the inspector is sent to the whole of line 12's fault" {
  tab = open_tab("/")
  expect tab.name_of(tabs.window(1311)) == "1311: ₩125,550"
  tab.click("Brush +12% and up")
  expect text_of(tab, ".place")
    == "Line 12, floors 9 to 15 | Line 05, floors 15 to 20 | Line 03, floors 11 to 16"
  expect tab.texts(css(".runs small"))[0] == "₩229,696 extra"
  expect text_of(tab, ".runs li:first-child .passed-over") == "Passes over 1312 (unheated)"
}

test "the opening January's three runs fit without scrolling" {
  tab = open_tab("/")
  tab.resize(each(360, 1100, 1280), 900)
  tab.click("Brush +12% and up")
  (list, last) = (tab.bounding_box(css(".runs")), tab.bounding_box(css(".runs li:last-child")))
  expect last.y + last.height <= list.y + list.height + 0.5
}
