import test_tabs { css, open_tab }
import ./tabs { lit_count, open_tidy, point_within, text_of, window }

with test_tabs

const area = "#excess-chart .brush"

test "the bars count the heated homes, at their excess" {
  tab = open_tidy()
  expect tab.count(css(".bar")) == 2
  expect tab.attribute(css(".bar[transform^='translate(105 '] .lit"), "height") == "80"
  expect tab.attribute(css(".bar[transform^='translate(189 '] .lit"), "height") == "2.5"
}

test "dragging either way lights the homes under the brush, until the button is let go" {
  tab = open_tidy()
  point_within(tab, area, 0.76, 0.5)
  tab.pointer_down()
  point_within(tab, area, 0.51, 0.5)
  tab.pointer_up()
  point_within(tab, area, 0.1, 0.5)
  expect text_of(tab, "#selection") == "4 homes with an excess of +10% to +31%"
  expect lit_count(tab) == 4 and tab.count(css("#home-503.unlit")) == 0
  expect tab.value("Least excess") == "10" and tab.value("Excess below") == "32"

  // A drag that runs off the end of the chart leaves that end open.
  point_within(tab, area, 0.51, 0.5)
  tab.pointer_down()
  point_within(tab, area, -0.2, 0.5)
  tab.pointer_up()
  expect text_of(tab, "#selection") == "220 homes with an excess of +11% or less"
}

test "a touch that turns into a scroll leaves the brush as it was" {
  tab = open_tidy()
  tab.resize(1440, 500)
  tab.type("Least excess", "20")
  tab.finger_down(css(area), 20.0, 70.0)
  tab.finger_move(css(area), 20.0, -60.0)
  tab.finger_up()
  expect text_of(tab, "#selection") == "4 homes with an excess of +20% or more"
}

test "the slider brushes too, and the brush lasts until it's cleared" {
  tab = open_tidy()
  tab.type("Least excess", "24")
  expect lit_count(tab) == 4
  tab.type("Least excess", "26")
  expect text_of(tab, "#selection") == "0 homes with an excess of +26% or more"
  tab.type("Least excess", "-10")
  expect lit_count(tab) == 224
  tab.click("December")
  expect lit_count(tab) == 227
  tab.press("escape")
  expect lit_count(tab) == 228 and tab.value("Least excess") == "-30"
  tab.type("Excess below", "0")
  tab.click("Show all")
  expect lit_count(tab) == 228
}

test "the brush and the chosen home are drawn over their own bars" {
  tab = open_tidy()
  tab.click(window(603))
  tab.type("Least excess", "20")
  expect tab.attribute(css("#excess-chart .chosen-mark"), "cx") == "192"
  expect tab.attribute(css("#excess-chart .brushed"), "x") == "175"
  expect tab.attribute(css("#excess-chart .brushed"), "width") == "105"
  expect tab.attribute(css(".bar[transform^='translate(105 '] .lit"), "height") == "0"
  expect tab.attribute(css(".bar[transform^='translate(105 '] .unlit"), "height") == "80"
}

test "the upper handle is named for the excess that the lit homes are below" {
  tab = open_tidy()
  tab.type("Excess below", "0")
  expect lit_count(tab) == 0
  tab.type("Excess below", "2")
  expect lit_count(tab) == 220
}

test "with both handles at one value, the range is said to be empty" {
  tab = open_tab("/")
  for handle in ["Least excess", "Excess below"] { tab.type(handle, "10") }
  expect text_of(tab, "#selection") == "0 homes in an empty range of excess"
  expect tab.has_text(css(".bills"), "No home is selected.")
}
