import test_tabs { css }
import ./tabs { open_tidy, text_of, window }

with test_tabs

test "a home is compared with the middle one of those that are exposed like it" {
  tab = open_tidy()
  tab.click(window(1701))

  // They're 2003, which faces west too, and 1910 and 1612, which face east.
  expect text_of(tab, "#similar")
    == "3 other homes are exposed on the same sides, and typically paid ₩156,690. This one paid ₩2,910 less."
  expect tab.count(css(".peer")) == 3
  expect tab.attribute(css(".peer[data-tip^='1612']"), "cx") == "310"
  expect tab.attribute(css(".home-panel .chosen-mark"), "cx") == "294.2"
  tab.click(window(1602))
  expect text_of(tab, "#similar")
    == "One other home is exposed on the same sides, and paid ₩115,950. This one paid ₩3,880 more."
  tab.click("December")
  expect text_of(tab, "#similar")
    .starts_with("No other heated home was exposed on just these sides in December.")
}

test "an empty home isn't compared, but is told what it cost its neighbors" {
  tab = open_tidy()
  tab.click(window(802))
  expect text_of(tab, ".share")
    == "Its heated neighbors saved it about ₩40,740 by not standing empty."
  tab.click(window(1006))
  expect text_of(tab, ".share")
    == "Standing unheated, it added about ₩40,740 to its neighbors' bills."
  expect tab.count(css("#similar")) == 0
}
