import test_tabs { BrowserTab, css, open_tab }
import ../rules/helpers { only_in, tidy_winter }
import ./tabs { enter, open_readings, open_tidy, text_of, window }

with test_tabs

const january = "#weather-chart .month[aria-label^='January']"

test "the median follows the temperature, with the coldest month at the left" {
  tab = open_tidy()

  // The median home has no exposure but its wing. It faces east in January, when it uses 1,070
  // kWh, and west in April, when it uses 282.
  expect tab.name_of(css(january)) == "January, −3.4°C: median ₩108,190"
  tab.click(css(".month[aria-label='April, 12.0°C: median ₩31,750']"))
  expect text_of(tab, ".periods [aria-pressed=true]").starts_with("Apr")
  expect tab.attribute(css(january), "transform") == "translate(58.2 0)"
  tab.press_in(css(january), "enter")
  expect text_of(tab, ".periods [aria-pressed=true]").starts_with("Jan")
}

test "the brushed homes are followed through the other months, beside the whole tower" {
  tab = open_tidy()
  expect tab.count(css("polyline.tower")) == 0
  tab.click("Brush +12% and up")
  expect tab.name_of(css(january)) == "January, −3.4°C: median +25%"
  expect tab.attribute(css("polyline.lit"), "points")
    == "58.2,8 93.4,128 123.7,128 169,128 204.3,128 252.2,128 285,128"
  expect (tab.attribute(css("polyline.tower"), "points") else "").starts_with("58.2,128 93.4,128")
  tab.click("East wing")
  expect tab.name_of(css(january)) == "January, −3.4°C: no heated home"
}

test "the chosen home is marked only in the months that it was heated and metered" {
  tab = open_tidy()
  for (number, months) in [(802, 7), (1502, 5), (1207, 6)] {
    tab.click(window(number))
    expect tab.count(css("#weather-chart .chosen-mark")) == months
  }
}

test "the band is the brushed homes', and the rings are the chosen home's" {
  tab = open_tidy()
  tab.click("Brush +12% and up")
  band = tab.attribute(css("polygon.band"), "points") else ""
  expect band.starts_with("58.2,8 93.4,128 ") and band.ends_with(" 93.4,128 58.2,8")
  for (number, y) in [(603, "8"), (802, "128")] {
    tab.click(window(number))
    expect tab.attribute(css("#weather-chart .chosen-mark[cx='58.2']"), "cy") == y
  }
}

fn set_temperatures(tab: BrowserTab, changes: [(Month, Text)]) {
  for (month, celsius) in changes {
    enter(tab, "Mean outside temperature in {month.label}", celsius)
  }
}

// From left to right, each month's labels are inside the chart and clear of the last month's, and a
// click on it opens it.
fn check_months(tab: BrowserTab, in_order: [Month]) {
  chart = tab.bounding_box(css("#weather-chart"))
  var taken = 0.0
  for month in in_order {
    column = "#weather-chart .month[aria-label^='{month.label}']"
    tab.click(css(column))
    expect tab.name_of(css(".periods [aria-pressed=true]")) == month.label
    labels = ["first", "last"].map(which => tab.bounding_box(css("{column} text:{which}-of-type")))
    for label in labels {
      expect label.x > max(taken, chart.x) and label.x + label.width <= chart.x + chart.width
    }

    for label in labels { taken = max(taken, label.x + label.width) }
  }
}

test "months that are very cold, or at one temperature, can each be read and clicked" {
  set_time_limit(120s)
  tab = open_tab("/")
  tab.resize(each(1440, 390), 900)
  set_temperatures(tab, [(:january, "-12.0"), (:december, "-1.0"), (:february, "-1.0")])
  expect text_of(tab, ".periods small") == "14.6° | 8.2° | −1.0° | −12.0° | −1.0° | 5.4° | 12.0°"
  expect text_of(tab, ".month .degrees") == "−12.0° | −1.0° | −1.0° | 5.4° | 8.2° | 12.0° | 14.6°"
  check_months(tab, [:january, :december, :february, :march, :november, :april, :october])
}

test "all seven months can be at either limit" {
  set_time_limit(120s)
  tab = open_tab("/")
  tab.resize(390, 900)
  celsius = each("-30", "-9.9", "17")
  set_temperatures(tab, Month.all.map(month => (month, Text(celsius))))
  check_months(tab, Month.all)
}

test "a month's figures are drawn where its own temperature puts it" {
  tab = open_readings(only_in([:january, :march], tidy_winter()))
  set_temperatures(tab, [(:march, "-21.4")])

  // The axis now runs from −21.4° to 14.6°, and January is halfway along it.
  expect tab.attribute(css(january), "transform") == "translate(171.6 0)"
  points = (tab.attribute(css("polyline.lit"), "points") else "").split(' ').list()
  expect points.map(it => Text(it.cut(',').0)) == ["58.2", "171.6"]
}

test "a winter of one month still shows its median and its band" {
  tab = open_readings(only_in([:january], tidy_winter()))
  tab.click("Brush +12% and up")
  expect tab.attribute(css("polyline.lit"), "points") == "48.2,8 68.2,8"
  expect tab.attribute(css("polyline.tower"), "points") == "48.2,128 68.2,128"

  // January alone has too few vacancies for a rate, so the homes above them are lit at 14% and 15%.
  expect tab.attribute(css("polygon.band"), "points") == "48.2,8 68.2,8 68.2,58.4 48.2,58.4"
}
