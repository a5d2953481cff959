import test_tabs { css }
import ./tabs { open_tidy, text_of, window }

with test_tabs

const january = "#weather-chart .month[aria-label^='January']"

test "the median follows the temperature, with the coldest month at the left" {
  tab = open_tidy()

  // The median home has no exposure but its wing. It faces east in January, when it uses 1,070
  // kWh, and west in April, when it uses 282.
  expect tab.name_of(css(january)) == "January, −3.4°C: median ₩108,190"
  tab.click(css(".month[aria-label='April, 12.0°C: median ₩31,750']"))
  expect text_of(tab, ".periods [aria-pressed=true]").starts_with("Apr")
  expect tab.attribute(css(january), "transform") == "translate(58.2 0)"
  tab.press_in(css(january), "enter")
  expect text_of(tab, ".periods [aria-pressed=true]").starts_with("Jan")
}

test "the brushed homes are followed through the other months, beside the whole tower" {
  tab = open_tidy()
  expect tab.count(css("polyline.tower")) == 0
  tab.click("Brush +12% and up")
  expect tab.name_of(css(january)) == "January, −3.4°C: median +25%"
  expect tab.attribute(css("polyline.lit"), "points")
    == "58.2,8 93.4,128 123.7,128 169,128 204.3,128 252.2,128 285,128"
  expect (tab.attribute(css("polyline.tower"), "points") else "").starts_with("58.2,128 93.4,128")
  tab.click("East wing")
  expect tab.name_of(css(january)) == "January, −3.4°C: no heated home"
}

test "the chosen home is marked only in the months that it was heated and metered" {
  tab = open_tidy()
  for (number, months) in [(802, 7), (1502, 5), (1207, 6)] {
    tab.click(window(number))
    expect tab.count(css("#weather-chart .chosen-mark")) == months
  }
}

test "the band is the brushed homes', and the rings are the chosen home's" {
  tab = open_tidy()
  tab.click("Brush +12% and up")
  band = tab.attribute(css("polygon.band"), "points") else ""
  expect band.starts_with("58.2,8 93.4,128 ") and band.ends_with(" 93.4,128 58.2,8")
  for (number, y) in [(603, "8"), (802, "128")] {
    tab.click(window(number))
    expect tab.attribute(css("#weather-chart .chosen-mark[cx='58.2']"), "cy") == y
  }
}
