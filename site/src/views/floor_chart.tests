import test_tabs { css }
import ../rules/helpers { top_floor_away }
import ./tabs { lit_count, open_readings, open_tidy, point_within, text_of, window }

with test_tabs

// In the tidy January, the bills run from ₩101,400 at x = 12 to ₩156,690 at x = 168.
test "a dot is placed by its home's bill and floor, and only heated homes have one" {
  tab = open_tidy()
  expect tab.count(css("#floor-chart .dot")) == 224
  expect tab.attribute(css("#floor-chart [data-home='703']"), "cx") == "94.1"
  expect tab.attribute(css("#floor-chart [data-home='703']"), "cy") == "374"
  expect text_of(tab, "#floor-chart .tick") == "₩120k | ₩140k"

  // On the top floor, every home has a roof and pays ₩130,500.
  points = tab.attribute(css("#floor-chart .median"), "points") else ""
  expect points.ends_with(" 12,83 94.1,62")
}

test "dragging selects floors, and the runs are cut to them" {
  tab = open_tidy()
  tab.click("Brush +12% and up")
  point_within(tab, "#floor-chart .brush", 0.5, 16.5 / 22.0)
  tab.pointer_down()
  point_within(tab, "#floor-chart .brush", 0.5, 10.5 / 22.0)
  tab.pointer_up()
  expect text_of(tab, "#selection") == "3 homes on floors 6 to 12, with an excess of +12% or more"
  expect text_of(tab, ".place") == "Line 03, floors 6 to 8" and tab.value("Lowest floor") == "6"
}

test "the floors line up with the facade" {
  tab = open_tidy()
  tab.type("Lowest floor", "9")
  tab.type("Highest floor", "9")
  expect lit_count(tab) == 12 and tab.count(css("#floor-chart .dot:not(.faded)")) == 12
  brushed = tab.bounding_box(css("#floor-chart .brushed"))
  expect brushed.y.is_near(tab.bounding_box(window(906)).y, 1.5)
}

test "the medians follow the brush on the excess, but not the one on the floors" {
  tab = open_tidy()
  tab.type("Least excess", "20")
  tab.type("Lowest floor", "8")
  expect tab.attribute(css("#floor-chart .median"), "points")
    == "94.1,419 94.1,398 94.1,377 94.1,356"
}

test "a floor's median bill for the winter isn't lowered by homes that stood empty for some of it" {
  tab = open_readings(top_floor_away())
  tab.click("All winter")
  expect (tab.attribute(css("#floor-chart .median"), "points") else "").ends_with(" 168,83 168,62")

  // Each of them still has a dot, at what it really paid.
  expect tab.attribute(css("#floor-chart [data-home='2205']"), "cx") == "12"
}
