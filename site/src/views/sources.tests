import test_tabs { css, open_tab }
import ../rules/helpers { corner_use, numbered, run_unread_in_february, tidy_winter }
import ../rules/readings { Reading, Readings }
import ../rules/season { Month }
import ./tabs {
  add_up_statement, csv_of, open_csv, open_readings, open_text, open_tidy, statement_lines, text_of,
  window,
}

with test_tabs

test "a file replaces the made-up winter, and can be saved again" {
  tab = open_tidy()
  expect text_of(tab, "#source") == "winter.csv"
  expect tab.name_of(window(1106)) == "1106: ₩115,950"
  tab.click("Save CSV")
  expect tab.downloads().map(file => file.text()) == [readings_file.write(tidy_winter())]
}

test "a bad file is refused with its reason, and changes nothing" {
  tab = open_tidy()
  open_text(tab, "bad.csv", "home,month,kwh,vacant\n9901,March,5,no\n")
  expect tab.is_visible("bad.csv wasn't opened. On line 2, this tower has no home 9901.")
  expect text_of(tab, "#source") == "winter.csv"
  expect tab.name_of(window(1106)) == "1106: ₩115,950"
}

test "a file that isn't UTF-8, or has a reading of six digits, is refused and changes nothing" {
  tab = open_tab("/")
  before = text_of(tab, ".masthead, .toolbar, main")
  tab.add_file("old.csv", "text/csv", concat(["home,month,kwh,vacant\n", [u8(0xba), 0xf1]]))
  tab.type(css("input[type=file]"), "old.csv")
  expect tab.is_visible("old.csv wasn't opened. It isn't UTF-8 text.")
  expect text_of(tab, ".masthead, .toolbar, main") == before

  open_text(tab, "high.csv", "home,month,kwh,vacant\n101,January,100000,no\n")
  expect tab.is_visible(
    "high.csv wasn't opened. On line 2, kwh has to be blank, or a whole number from 0 to 99999."
  )
  expect text_of(tab, ".masthead, .toolbar, main") == before
}

test "a file may be separated by tabs" {
  tab = open_csv("home\tmonth\tkwh\tvacant\n101\tJanuary\t1000\tno\n")
  expect tab.name_of(window(101)) == "101: ₩101,400"
}

test "opening a file keeps the brush, the colors and the comparison" {
  tab = open_tab("/")
  tab.click("Compare")
  tab.click(window(603))
  tab.click("Brush +12% and up")
  open_text(tab, "run.csv", readings_file.write(run_unread_in_february()))
  expect text_of(tab, "#selection") == "3 homes with an excess of +12% or more"
  expect text_of(tab, ".scene header [aria-pressed=true]") == "Unexplained"
  expect text_of(tab, "#verdict") == "It paid ₩130,500 in January, and 1311 paid ₩101,400."
  tab.click("Save CSV")
  expect tab.downloads().map(file => file.name) == ["readings.csv"]
}

test "another winter has other bills, and the first comes back after a file" {
  tab = open_tab("/")
  first = text_of(tab, "#headline")
  tab.click("Make up another")
  expect text_of(tab, "#source") == "Made-up winter no. 2" and text_of(tab, "#headline") != first
  open_text(tab, "winter.csv", readings_file.write(tidy_winter()))
  tab.click("Make up another")
  expect text_of(tab, "#headline") == first
}

test "a file with one working meter, or with wild readings, is still drawn and adds up" {
  has_more = each(false, true)
  var records = Readings()
  for month in Month.all {
    records.set(numbered(1701), month, Reading { kwh: 99_999 })
    if has_more {
      for number in [101, 306, 1006] { records.set(numbered(number), month, Reading { kwh: 1 }) }
    }
  }

  tab = open_readings(records)
  tab.click("Brush +12% and up")
  tab.click("All winter")
  tab.click(window(1701))
  expect add_up_statement(tab) == 7 * 9_704_300
  tab.click(window(802))
  expect text_of(tab, "#verdict") == "It has no month that was both heated and metered."
  expect tab.count(css(".home .unheated")) == 0 and not tab.screen().contains("NaN")
}

test "each month is billed at its file's tariff, and an excess is still a share of kWh" {
  tab = open_csv(csv_of("kwh,vacant,standing,price", [:december, :january], (home, month) => {
    match (home.number(), month) {
      (1106, _) => "1301,no,,"
      (1206, :january) => "1400,no,,"
      (703, :january) => "1000,no,5000,112"
      else => "1000,no,,"
    }
  }))

  expect tab.name_of(window(1106)) == "1106: ₩150,710"
  tab.click("December")
  expect tab.name_of(window(1106)) == "1106: ₩130,590"
  tab.click("All winter")
  tab.click(window(1106))
  expect statement_lines(tab) == [
    "Standing charge +₩9,400",
    "Heat for a sheltered home +₩209,000",
    "Expected bill ₩218,400",
    "Unexplained +₩62,909",
    "Rounded down to ₩10 −₩9",
    "Billed ₩281,300",
  ]
  tab.click(window(1206))
  expect statement_lines(tab).has("Unexplained +₩44,800")
  expect text_of(tab, "#verdict").ends_with("it used 20% more than its exposure explains.")
  expect text_of(tab, "#tariff").starts_with(
    "In Dec it's ₩4,400 a month and ₩97 a kWh. In Jan it's ₩5,000 a month and ₩112 a kWh. Each"
  )
}

test "exposures go by the file's weather, so a short October has no false excess" {
  tab = open_csv(csv_of("kwh,vacant,celsius,days", [:october, :january], (home, month) => {
    kwh = corner_use(home)
    if month == :october { "{kwh / 10},no,13.0,12" } else { "{kwh},no,-2.0,30" }
  }))

  expect text_of(tab, ".periods :enabled small") == "13.0° | −2.0° | Oct, Jan"
  tab.click("Unexplained")
  for (period, corner) in [
    ("January", "+₩19,400"), ("All winter", "+₩21,340"), ("October", "+₩1,940"),
  ] {
    tab.click(period)
    expect tab.texts(css(".rates b"))[0] == corner
    expect tab.count(css(".home[aria-label$=': 0%']")) == 228
  }

  tab.click(window(1106))
  expect add_up_statement(tab) == 14_100
}

test "a file opens though two of its other columns share a name" {
  tab = open_csv("home,month,kwh,vacant,note,{each("note", "Note")}\n101,January,1000,no,a,b\n")
  expect text_of(tab, "#source") == "winter.csv" and tab.name_of(window(101)) == "101: ₩101,400"
}

test "a file that names one of the page's columns twice is refused by that name" {
  tab = open_tidy()
  for (columns, cells, twice) in [("price,Price", "90,91", "price"), ("kwh", "900", "kwh")] {
    open_text(tab, "{twice}.csv", "home,month,kwh,vacant,{columns}\n101,January,1000,no,{cells}\n")
    expect tab.is_visible("{twice}.csv wasn't opened. On line 1, {twice} is named twice.")
    expect text_of(tab, "#source") == "winter.csv"
    expect tab.name_of(window(1106)) == "1106: ₩115,950"
  }
}
