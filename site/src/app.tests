import test_tabs { BoundingBox, BrowserTab, css, open_tab }
import ./rules/helpers { even_readings }
import ./rules/made_up
import ./rules/season { Month }
import ./views/tabs {
  add_up_statement, lit_count, open_csv, open_readings, open_text, statement_lines, text_of, window,
}

with test_tabs

test "README.md's first visit runs as it's shown" {
  tab = open_tab("/")
  expect text_of(tab, "#verdict").ends_with("6% more than its exposure explains.")
  expect statement_lines(tab) == [
    "Standing charge +₩4,400",
    "Heat for a sheltered home +₩95,351",
    "Faces east +₩8,245",
    "Unheated home next door +₩10,282",
    "Expected bill ₩118,278",
    "Unexplained +₩7,275",
    "Rounded down to ₩10 −₩3",
    "Billed ₩125,550",
  ]

  tab.click("Brush +12% and up")
  expect lit_count(tab) == 25
  expect text_of(tab, ".place")
    == "Line 12, floors 9 to 15 | Line 05, floors 15 to 20 | Line 03, floors 11 to 16"
  tab.click("Show what this made-up winter really hides")
  expect tab.count(css(".faults li")) == 3

  mine = """
    home,month,kwh,vacant
    1006,January,1000,no
    1106,January,1200,no
    1206,January,80,yes
    1306,January,,no
    """
  open_text(tab, "mine.csv", mine)
  expect tab.texts(css(".rates b")) == List.filled(8, Text("Unknown"))
  for (number, bill) in [
    (1006, 101_400), (1106, 120_800), (1206, 12_160), (1306, 111_100), (101, 111_100),
  ] {
    tab.click(window(number))
    expect add_up_statement(tab) == bill
  }

  expect tab.name_of(window(1206)) == "1206: unheated"
}

test "each window shows its own home's reading, for the month that's chosen" {
  records = made_up.winter(1).readings
  tab = open_tab("/")
  expect tab.count(css(".home")) == 228
  for month in [Month.january, Month.april] {
    tab.click(month.label)
    for home in tower.homes {
      shown = match records.status(home, month) {
        :heated(kwh) => "₩{((4400 + 97 * kwh) / 10 * 10).with_commas()}"
        :unheated(_) => "unheated"
        :failed_meter => "failed meter"
      }

      expect tab.name_of(css("#home-{home.number()}")) == "{home.number()}: {shown}"
    }
  }
}

test "every tooltip is on, or inside, something that shows one when the keyboard reaches it" {
  tab = open_tab("/")
  tab.click(each("January", "All winter"))
  tab.click("Brush +12% and up")
  tab.click(css("#home-802"))
  reached = "button[data-tip], [tabindex][data-tip], button[data-tip] [data-tip]"

  // The similar homes are too many to tab through, so they have a list of their own.
  dots = tab.count(css(".peer"))
  expect tab.count(css("[data-tip]")) == tab.count(css(reached)) + dots and dots > 0
  tab.click(css("summary", text: "List them"))
  expect tab.count(css(".peers button")) == dots
}

test "Escape in a field leaves the brush on, and the space bar picks a wing or a month" {
  tab = open_tab("/")
  tab.click("Brush +12% and up")
  expect lit_count(tab) == 25
  for field in ["Price of a kWh in January", "Find a home"] {
    tab.press_in(field, "escape")
    expect lit_count(tab) == 25
  }

  tab.press_in("East wing", "space")
  expect lit_count(tab) == 9
  tab.press_in(css("#weather-chart .month[aria-label^='March']"), "space")
  expect tab.name_of(css(".periods [aria-pressed=true]")) == "March"
}

test "the headline gives no range of bills if no home was metered for the whole period" {
  tab = open_csv("home,month,kwh,vacant\n101,January,1000,no\n102,February,1000,no\n")
  tab.click("All winter")
  expect text_of(tab, "#headline") == "A Seoul tower has 228 identical homes."
}

test "the page fits a phone, a tablet and a laptop" {
  tab = open_tab("/")
  tab.resize(each(360, 800, 1280), 800)
  for step in ["All winter", "Brush +12% and up", "Compare"] {
    tab.click(step)
    expect not tab.overflows_horizontally(css("html"))
  }
}

test "nothing that's clicked or typed at random makes it panic" {
  set_time_limit(120s)
  open_tab("/").run_random_steps(60)
}

test "on a phone, a button leads from the facade down to the explanation" {
  tab = open_tab("/")
  tab.resize(390, 700)
  tab.click(css("#home-2205"))
  tab.click("Explain the bill of 2205")
  expect tab.is_focused(css("#home-title"))
    and 0.0 <= tab.bounding_box(css("#home-title")).y < 700.0
}

test "a slider's handle lights a home at just its own value, unless it's named for what's below" {
  tab = open_readings(even_readings(1000))
  expect tab.count(css("input[type=range]")) == 4

  // 1006 is on floor 10, and has an excess of 0%.
  (slider, value) = each(("Floors", "10"), ("Excess in percent", "0"))
  handle = css("[aria-label='{slider}'] input:{each("first", "last")}-of-type")
  tab.type(handle, value)
  expect (tab.count(css("#home-1006.unlit")) == 1) == tab.name_of(handle).ends_with(" below")
}

// The tower's panel and the table of homes both have their phone layout, or both their wide one.
// Nothing lies across the facade.
fn expect_one_layout(tab: BrowserTab, width: Int) {
  tab.resize(width, 1024)
  [facade, floors, wings, slider] = ["#facade", "#floor-chart", "#wing-chart", ".floor-slider"].map(
    part => tab.bounding_box(css(part))
  ) else panic("there are four")
  is_phone = width <= 760
  expect tab.is_visible("Explain the bill of 1311") == is_phone
  cells = tab.bounding_boxes(css(".homes tbody tr:first-child td"))
  expect is_under(cells[cells.size - 1], cells[0]) == is_phone
  expect wings.width >= 250.0 and wings.width.is_near(facade.width, 1.0)
  expect wings.x.is_near(facade.x, 1.0) and is_under(wings, facade) and is_under(slider, facade)
  if is_phone {
    jump = tab.bounding_box(css(".jump"))
    expect is_under(jump, facade) and is_under(wings, jump) and is_under(floors, wings)
    expect not tab.overflows_horizontally(css(".jump"))
  } else {
    expect floors.y.is_near(facade.y, 1.0) and floors.height.is_near(facade.height, 1.0)
    expect floors.x >= facade.x + facade.width - 0.5
  }
}

fn is_under(lower: BoundingBox, upper: BoundingBox) -> Bool {
  lower.y >= upper.y + upper.height - 0.5
}

test "on an upright tablet, the tower's panel isn't a mix of two layouts" {
  set_time_limit(120s)
  tab = open_tab("/")
  for width in 759..=770 { expect_one_layout(tab, width) }
}

test "the tower's panel has one layout at any width, with a mouse or a finger" {
  set_time_limit(120s)
  tab = test_tabs.open_blank_tab()
  if each(false, true) { tab.add_touch_screen() }
  tab.visit("/")

  // Style sheets switch at a whole number of rems, or at a round number of pixels.
  for width in 320..=1300 {
    if width % 64 == 0 or width % 100 <= 1 { expect_one_layout(tab, width) }
  }
}
