// Helpers for the page's tests. Most use the tidy winter, whose figures can be worked out by hand.
import test_tabs { BrowserTab, css, open_tab }
import ../rules/helpers { tidy_winter }
import ../rules/readings { Readings }
import ../rules/readings_file
import ../rules/season { Month }
import ../rules/tower { Home }

pub fn open_text(tab: BrowserTab, name: Str, text: Str) {
  tab.add_file(name, "text/csv", text.bytes)
  tab.type(css("input[type=file]"), name)
}

pub fn open_readings(records: Readings) -> BrowserTab { open_csv(readings_file.write(records)) }

// A file of one row for each home in each month, from a closure that gives the cells after `month`.
pub fn csv_of(columns: Str, months: [Month], cells: fn(Home, Month) -> Text) -> Text {
  var text = "home,month,{columns}\n"
  for month in months {
    for home in tower.homes {
      text.add("{home.number()},{month.label},{cells(home, month)}\n")
    }
  }

  text
}

pub fn open_csv(text: Str) -> BrowserTab {
  tab = open_tab("/")
  open_text(tab, "winter.csv", text)
  tab
}

pub fn open_tidy() -> BrowserTab { open_readings(tidy_winter()) }

pub fn enter(tab: BrowserTab, field: Str, text: Str) {
  tab.type(field, text)
  tab.press_in(field, "enter")
}

pub fn window(number: Int) -> Text { css("#home-{number}") }

pub fn text_of(tab: BrowserTab, selector: Str) -> Text { tab.texts(css(selector)).join(" | ") }

// The explanation's lines, as in "Corner wall +₩19,400".
pub fn statement_lines(tab: BrowserTab) -> List<Text> {
  (labels, amounts) = (tab.texts(css(".waterfall dt")), tab.texts(css(".waterfall dd")))
  List.filled_by(labels.size, at => "{labels[at]} {amounts[at]}")
}

pub fn read_won(text: Str) -> Int {
  text.replace("₩", "").replace(",", "").replace("−", "-").to_int() else panic("that's no amount")
}

// Adds up the explanation's lines as a resident would, and checks both totals on the way.
pub fn add_up_statement(tab: BrowserTab) -> Int {
  totals = tab.texts(css(".waterfall .total dt"))
  expect totals.size == 2
  amounts = tab.texts(css(".waterfall dd"))
  var sum = 0
  for at, label in tab.texts(css(".waterfall dt")) {
    if totals.has(label) {
      expect read_won(amounts[at]) == sum
    } else {
      sum += read_won(amounts[at])
    }
  }

  sum
}

// Moves the pointer to a point that's given as shares of an element's width and height.
pub fn point_within(tab: BrowserTab, selector: Str, across: F64, down: F64) {
  box = tab.bounding_box(css(selector))
  tab.point_at(css(selector), across * box.width, down * box.height)
}

pub fn lit_count(tab: BrowserTab) -> Int { tab.count(css(".home:not(.unlit)")) }
