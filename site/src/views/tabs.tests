// Helpers for the page's tests. Most use the tidy winter, whose figures can be worked out by hand.
import test_tabs { BrowserTab, css, open_tab }
import ../rules/helpers { tidy_winter }
import ../rules/readings { Readings }
import ../rules/readings_file

pub fn open_text(tab: BrowserTab, name: Str, text: Str) {
  tab.add_file(name, "text/csv", text.bytes)
  tab.type(css("input[type=file]"), name)
}

pub fn open_readings(records: Readings) -> BrowserTab {
  tab = open_tab("/")
  open_text(tab, "winter.csv", readings_file.write(records))
  tab
}

pub fn open_tidy() -> BrowserTab { open_readings(tidy_winter()) }

pub fn window(number: Int) -> Text { css("#home-{number}") }

pub fn text_of(tab: BrowserTab, selector: Str) -> Text { tab.texts(css(selector)).join(" | ") }
