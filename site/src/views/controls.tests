import test_tabs { css, open_tab }
import ../rules/helpers { blank, empty_home, even_readings, high, level_winter, numbered, only_in }
import ../rules/readings { Readings }
import ../rules/readings_file
import ../rules/season { Month }
import ./tabs { add_up_statement, open_readings, open_text, statement_lines, text_of, window }
import ../rules/tower

with test_tabs

const autumn: List<Month> = [:october, :november, :december]

fn autumn_with_a_run() -> Readings {
  var records = only_in(autumn, level_winter([([503, 603, 703], high)], months: autumn))
  records.set(numbered(1006), :december, blank)
  records
}

// January to April, with no reading above zero, and with 1006 vacant.
fn unread_rows() -> Text {
  Month.all[3..]
    .flat_map(month => tower.homes.map(home => {
      kwh = if home.floor % 2 == 0 { "0" } else { "" }
      "{home.number()},{month.label},{kwh},{if home.number() == 1006 { "yes" } else { "no" }},,,,\n"
    }))
    .join("")
}

test "a file of October to December opens at December, and has nothing in any other month" {
  tab = open_tab("/")
  open_text(tab, "autumn.csv", readings_file.write(autumn_with_a_run()) + each("", unread_rows()))
  expect text_of(tab, ".periods [aria-pressed=true]").starts_with("Dec")
  expect Month.all.filter(month => not tab.is_disabled(month.label)) == autumn
  expect text_of(tab, ".periods :disabled small") == "– | – | – | –"
  tab.click(window(1006))
  expect add_up_statement(tab) == 101_780

  tab.click("All winter")
  expect text_of(tab, "#verdict").starts_with("In the 2 months that it was heated and metered")
  tab.click(window(1106))
  expect statement_lines(tab)[0] == "Standing charge +₩13,200" and add_up_statement(tab) == 304_200
  expect text_of(tab, ".side.below small") == "failed meter in Dec"
  expect text_of(tab, "#similar").contains("typically paid ₩304,200")
  expect tab.count(css(".home .partly-failed")) == 1
  expect tab.count(css("#home-1006 .partly-failed")) == 1
  expect tab.count(css(".home .partly-unheated")) == 0
  expect text_of(tab, "#weather-chart .month text:first-of-type") == "Dec | Nov | Oct"

  tab.click("Brush +12% and up")
  expect text_of(tab, ".place, .runs small") == "Line 03, floors 5 to 7 | ₩261,900 extra"
  expect text_of(tab, ".history span") == "O | N | D"
  expect tab.attribute(css(".runs button"), "data-tip") == "Oct +30%, Nov +30%, Dec +30%"
}

test "a winter may have gaps, and the period stays if the file has it" {
  tab = open_tab("/")
  period = each("October", "All winter")
  tab.click(period)
  open_text(
    tab,
    "gaps.csv",
    readings_file.write(only_in([:october, :january], even_readings(1000))),
  )
  expect tab.name_of(css(".periods [aria-pressed=true]")) == period
  tab.click("All winter")
  expect tab.name_of(window(1106)) == "1106: ₩202,800"
  tab.click("Make up another")
  expect tab.count(css(".periods :disabled")) == 0
}

test "a file with no month on record, or one with no heated home, leaves the page as it was" {
  var lone_vacancy = only_in([:january], even_readings(1000))
  lone_vacancy.set(numbered(1006), :february, empty_home)
  header = "home,month,kwh,vacant\n"
  (text, reason) = each(
    (header, "No month has a reading above zero."),
    ("{header}1006,January,,no\n1106,January,,no\n", "No month has a reading above zero."),
    (readings_file.write(lone_vacancy), "No heated home has a reading for February."),
  )
  tab = open_readings(autumn_with_a_run())
  before = text_of(tab, ".masthead, .toolbar, main")
  open_text(tab, "bad.csv", text)
  expect tab.is_visible("bad.csv wasn't opened. {reason}")
  expect text_of(tab, ".masthead, .toolbar, main") == before
}

test "part of a winter is named under All winter and with the rates, and a whole one isn't" {
  tab = open_readings(only_in([:october, :january], even_readings(1000)))
  expect text_of(tab, ".periods button:last-child small") == "Oct, Jan"
  expect text_of(tab, "#rates-basis").starts_with("Estimated from the readings for Oct, Jan, ")
  tab.click("All winter")
  expect tab.is_visible("What each exposure adds over the winter (Oct, Jan)")
  expect tab.is_visible("Bills over the winter (Oct, Jan)")
  expect text_of(tab, "#headline").contains("Heating one over the winter (Oct, Jan) cost")
  expect text_of(tab, "#verdict").starts_with("Over the winter (Oct, Jan) it used")

  tab.click("Make up another")
  expect tab.count(css(".periods button:last-child small")) == 0
  expect text_of(tab, "#rates-basis").starts_with("Estimated from all of the winter's readings, ")
  expect tab.is_visible("Bills over the winter")
}

test "the names of six months fit a phone, a tablet and a laptop" {
  tab = open_readings(only_in(Month.all[..6], even_readings(1000)))
  tab.resize(each(360, 770, 1280), 800)
  tab.click("All winter")
  expect not tab.overflows_horizontally(css("html"))
  expect not tab.overflows_horizontally(css(".periods .partial"))
}
