import test_tabs { css }
import ../rules/helpers { even_readings, only_in, troubled_winter }
import ./tabs { open_readings, open_tidy, text_of, window }

with test_tabs

test "a home is compared with the middle one of those that are exposed like it" {
  tab = open_tidy()
  tab.click(window(1701))

  // They're 2003, which faces west too, and 1910 and 1612, which face east.
  expect text_of(tab, "#similar")
    == "3 other homes are exposed on the same sides, and typically paid ₩156,690. This one paid ₩2,910 less."
  expect tab.count(css(".peer")) == 3
  expect tab.attribute(css(".peer[data-tip^='1612']"), "cx") == "310"
  expect tab.attribute(css(".home-panel .chosen-mark"), "cx") == "294.2"
  tab.click(window(1602))
  expect text_of(tab, "#similar")
    == "One other home is exposed on the same sides, and paid ₩115,950. This one paid ₩3,880 more."
  tab.click("December")
  expect text_of(tab, "#similar")
    .starts_with("No other heated home was exposed on just these sides in December.")
}

test "a home that paid what's typical is told that it paid the same" {
  tab = open_readings(only_in([:january], even_readings(1000)))
  tab.click(window(1006))
  expect text_of(tab, "#similar")
    == "168 other homes are exposed on the same sides, and typically paid ₩101,400. This one paid the same."
}

test "the similar homes and their bills can be listed, and opened, with the keyboard" {
  tab = open_tidy()
  tab.click(window(1701))
  tab.press_in(css("summary", text: "List them"), "enter")
  expect text_of(tab, ".peers button") == "2003: ₩153,780 | 1612: ₩156,690 | 1910: ₩156,690"
  tab.press_in(css(".peers button", text: "1910: ₩156,690"), "enter")
  expect text_of(tab, "#home-title") == "Home 1910" and tab.is_focused(css("#home-title"))
}

test "an empty home isn't compared, but is told what it cost its neighbors" {
  tab = open_tidy()
  tab.click(window(802))
  expect text_of(tab, ".share")
    == "Its heated neighbors saved it about ₩40,740 by not standing empty."
  tab.click(window(1006))
  expect text_of(tab, ".share")
    == "Standing unheated, it added about ₩40,740 to its neighbors' bills."
  expect tab.count(css("#similar")) == 0

  // 1502 was empty in December too, for which its four sides are fitted at 69, 69, 96 and 130 kWh.
  tab.click("All winter")
  tab.click(window(1502))
  expect text_of(tab, ".share.cold b") == "₩76,048"
}

test "over the winter, a peer has to be heated and exposed alike in every month" {
  tab = open_readings(troubled_winter())
  tab.click("All winter")

  // 1212 and 1112 are both corner homes, but only 1212 had an unheated home next door.
  tab.click(window(1212))
  expect text_of(tab, "#similar")
    .starts_with("No other heated home was exposed on just these sides over the winter.")

  // 910 had one above it until April, and 1111 had one all winter, but no reading in February.
  tab.click(window(910))
  expect tab.count(css(".peer")) == 0
  for (month, peers) in [("January", 1), ("February", 0), ("March", 1)] {
    tab.click(month)
    expect tab.count(css(".peer")) == peers
    expect tab.count(css(".peer[data-tip^='1111']")) == peers
  }
}

test "a bill that a failed meter had a part in isn't compared, or blamed for a cold neighbor" {
  tab = open_readings(troubled_winter())
  tab.click(window(1111))
  for (period, count) in [("January", 1), ("February", 0), ("All winter", 0)] {
    tab.click(period)
    expect tab.count(css("#similar")) == count
  }

  tab.click(window(1010))
  for (period, count) in [("March", 1), ("April", 0)] {
    tab.click(period)
    expect tab.count(css(".share.cold")) == count
  }
}
