import test_tabs { css, open_tab }
import ./tabs { enter, text_of }

test "at a low price, the charts' ticks still say where they are" with test_tabs {
  tab = open_tab("/")
  enter(tab, "Price of a kWh in January", "1")
  for (standing, ticks) in [("100000", "₩101.0k | ₩101.5k"), ("0", "₩1.0k | ₩1.5k")] {
    enter(tab, "Standing charge in January", standing)
    expect text_of(tab, "#floor-chart .tick") == ticks
    expect Set.of(tab.texts(css("#wing-chart .tick")))
      == Set.of(tab.texts(css("#floor-chart .tick")))
  }

  expect text_of(tab, "#color-scale span").starts_with("₩880 | ")
}

test "places are moved only if they're too close to each other, or to the end" {
  expect keep_apart([10, 40, 100], 30, 100) == [10, 40, 100]
  expect keep_apart([10, 10, 100], 30, 100) == [10, 40, 100]
  expect keep_apart([100, 100, 100], 30, 100) == [40, 70, 100]
}
