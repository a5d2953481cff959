import test_tabs { BrowserTab, css, wait }
import ../rules/helpers { empty_home, even_readings, numbered, tidy_winter, troubled_winter }
import ../rules/readings { Reading }
import ../rules/season { Month }
import ../rules/tower
import ./tabs { open_readings, open_tidy, point_within, text_of, window }

with test_tabs

test "each lens shows its own figure, and none shows one for an empty home or a failed meter" {
  tab = open_tidy()
  for (lens, figure) in [
    ("Billed", "₩130,500"), ("Expected", "₩105,280"), ("Unexplained", "+25%"),
  ] {
    tab.click(css(".scene header button", text: lens))
    expect [603, 1006, 610, 1207].map(number => tab.name_of(window(number)))
      == ["603: {figure}", "1006: unheated", "610: failed meter", "1207: failed meter"]
    expect tab.count(css(".home .unheated")) == 2 and tab.count(css("#home-1006 .unheated")) == 1
    expect tab.count(css(".home .failed")) == 2 and tab.count(css("#home-610 .failed")) == 1
  }
}

test "a vacancy shows only in its own months" {
  tab = open_tidy()
  for (month, count) in [("November", 0), ("December", 1), ("January", 2), ("February", 0)] {
    tab.click(month)
    expect tab.count(css(".home .unheated")) == count
  }

  tab.click("All winter")
  tab.click("Unexplained")
  expect tab.name_of(window(1502)) == "1502: 0%, unheated for 2 months"
  expect tab.name_of(window(1207)) == "1207: 0%, no reading for 1 month"
  expect marks_on(tab, 1502) == "glass partly-unheated"
}

fn marks_on(tab: BrowserTab, number: Int) -> Text {
  marks: List<Text> = ["glass", "unheated", "failed", "partly-unheated", "partly-failed"]
  marks.filter(mark => tab.count(css("#home-{number} .{mark}")) > 0).join(" ")
}

test "over the winter, each mix of months is drawn as it's labeled" {
  tab = open_readings(troubled_winter())
  tab.click("All winter")
  tab.click("Unexplained")
  for (number, label, marks) in [
    (1110, "0%", "glass"),
    (1211, "unheated", "unheated"),
    (1210, "failed meter", "failed"),
    (1010, "unheated for 6 months, no reading for 1 month", "failed partly-unheated"),
    (1111, "0%, no reading for 1 month", "glass partly-failed"),
    (
      1109,
      "0%, unheated for 1 month, no reading for 1 month",
      "glass partly-unheated partly-failed",
    ),
  ] {
    expect tab.name_of(window(number)) == "{number}: {label}" and marks_on(tab, number) == marks
  }

  for (month, marks) in [("March", "unheated"), ("April", "failed")] {
    tab.click(month)
    expect marks_on(tab, 1010) == marks
  }
}

test "whatever its mix of months, a window shows each kind that it had, in the legend's marks" {
  var records = even_readings(900), mixes = List<(Int, Int, Int)>()
  for unheated in 0..=7 {
    for failed in 0..=7 - unheated {
      home = tower.homes[mixes.size]
      for month in Month.all[..unheated] { records.set(home, month, empty_home) }
      for month in Month.all[7 - failed..] { records.set(home, month, Reading { kwh: none }) }
      mixes.push((home.number(), unheated, failed))
    }
  }

  tab = open_readings(records)
  tab.click("All winter")
  for (number, unheated, failed) in mixes {
    (marks, label) = (marks_on(tab, number), tab.name_of(window(number)))
    expect marks.contains("unheated") == (unheated > 0) and marks.contains("failed") == (failed > 0)
    expect label.contains("unheated") == (unheated > 0)
    expect (label.contains("no reading") or label.contains("failed meter")) == (failed > 0)
    for mark in marks.words() {
      expect mark == "glass" or tab.count(css(".legend .{mark}")) == 1
    }
  }
}

test "the colors run from the lowest bills to the highest" {
  tab = open_tidy()
  expect tab.attribute(css("#home-1506 .glass"), "fill") == "rgb(74 36 112)"
  expect tab.attribute(css("#home-1612 .glass"), "fill") == "rgb(255 247 214)"
  expect tab.texts(css("#color-scale span"))[0] == "₩101k"
}

test "the winter's colors still tell bills apart if one month's readings are nearly all missing" {
  var records = tidy_winter()
  for home in tower.homes.filter(home => home != numbered(1506)) {
    records.set(home, :october, Reading { kwh: none })
  }

  tab = open_readings(records)
  tab.click("All winter")
  expect tab.attribute(css("#home-1506 .glass"), "fill") == "rgb(74 36 112)"
  expect tab.attribute(css("#home-1612 .glass"), "fill") == "rgb(255 247 214)"
}

test "the headline's range leaves out empty homes" {
  expect text_of(open_tidy(), "#headline strong") == "₩101,400 | ₩156,690"
}

test "the winter's range leaves out a home that was unheated or unread for even a month" {
  var records = even_readings(900)
  records.set(numbered(101), :january, empty_home)
  records.set(numbered(102), :january, Reading { kwh: none })
  records.set(numbered(102), :october, Reading { kwh: 100 })
  records.set(numbered(103), :march, Reading { kwh: 1000 })
  tab = open_readings(records)
  tab.click("All winter")
  expect text_of(tab, "#headline strong") == "₩641,900 | ₩651,600"
}

test "the legend names each mark as the facade uses it" {
  tab = open_tidy()
  expect text_of(tab, ".legend li:has(.unheated)") == "Unheated"
  expect text_of(tab, ".legend li:has(.failed)").ends_with("Failed meter")
  tab.click("All winter")
  expect text_of(tab, ".legend li:has(.partly-unheated)") == "Ever unheated"
  expect text_of(tab, ".legend li:has(.partly-failed)") == "Ever failed"
}

test "the winter's legend explains whole windows too, if there are any" {
  tab = open_readings(troubled_winter())
  tab.click("All winter")
  expect text_of(tab, ".legend li:has(.unheated)") == "Unheated"
  expect text_of(tab, ".legend li:has(.failed)").ends_with("Failed meter")
}

test "a home's tooltip doesn't get in the way of clicking the home under it" {
  tab = open_tidy()
  tab.resize(1440, 900)
  tab.hover(window(1106))
  wait(1s)
  expect tab.is_visible("1106: ₩115,950")
  point_within(tab, "#home-1006", 0.5, 0.6)
  tab.pointer_down()
  tab.pointer_up()
  expect text_of(tab, "#home-title") == "Home 1006"
}

test "every fifth floor is labeled, level with its homes" {
  tab = test_tabs.open_tab("/")
  expect text_of(tab, "#facade .floor") == "1F | 5F | 10F | 15F | 20F"
  (label, home) =
    (tab.bounding_box(css("#facade .floor", text: "20F")), tab.bounding_box(window(2003)))
  expect home.y < label.y + label.height / 2.0 < home.y + home.height
  expect label.x + label.width < home.x
}
