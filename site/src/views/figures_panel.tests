import test_tabs { BrowserTab, css, open_tab }
import ../rules/helpers { accepted_figures, even_readings, only_in, refused_figures }
import ./tabs {
  add_up_statement, csv_of, enter, open_csv, open_readings, open_text, open_tidy, text_of, window,
}
import ../rules/tower

with test_tabs

const january_price = "Price of a kWh in January"

fn figures_of(tab: BrowserTab, month: Month) -> Text {
  Figure.all.map(figure => tab.value(label_of(month, figure))).join(" ")
}

fn window_labels(tab: BrowserTab) -> List<Text> {
  tower.homes.map(home => tab.name_of(window(home.number())))
}

test "each month on record has its figures, and opening a file replaces them all" {
  tab = open_tab("/")
  expect tab.count(css(".figures input")) == 28
  expect figures_of(tab, :february) == "1.8 28 4400 97"
  enter(tab, "Days of heating in March", "9")
  open_text(tab, "a.csv", "home,month,kwh,vacant,price\n101,March,9,no,120\n101,October,9,no,\n")
  expect text_of(tab, ".figures tbody td:first-child") == "Oct | Mar"
  expect figures_of(tab, :october) == "14.6 31 4400 97"
  expect figures_of(tab, :march) == "5.4 31 4400 120"
}

test "a new price changes only its own month's won, and comes back with the saved file" {
  set_time_limit(120s)
  tab = open_tab("/")
  tab.click("December")
  december = window_labels(tab)
  tab.click("January")
  tab.click("Brush +12% and up")
  places = tab.texts(css(".place"))
  excesses = window_labels(tab)

  enter(tab, january_price, "100")
  expect text_of(tab, "#home-title") == "Home 1311" and add_up_statement(tab) == 129_300
  expect text_of(tab, "#verdict").ends_with("January, 6% more than its exposure explains.")
  expect tab.texts(css(".place")) == places and places.size == 3
  expect text_of(tab, ".runs li:first-child .place").starts_with("Line 12")
  expect text_of(tab, ".runs li:first-child small") == "₩236,800 extra"
  expect window_labels(tab) == excesses
  expect text_of(tab, "#tariff").contains("In Jan it's ₩4,400 a month and ₩100 a kWh.")
  tab.click(css(".scene button", text: "Billed"))
  tab.click("December")
  expect window_labels(tab) == december

  tab.click("January")
  tab.click("Save CSV")
  tab.click("Make up another")
  expect tab.value(january_price) == "97"
  expect text_of(tab, "#tariff").starts_with("It's ₩4,400 a month and ₩97 a kWh, rounded down")
  open_text(tab, "saved.csv", tab.downloads()[0].text())
  expect tab.value(january_price) == "100" and add_up_statement(tab) == 129_300
}

test "the rates, and what neighbors saved, go by each month's own price" {
  tab = open_tidy()
  enter(tab, january_price, "200")
  tab.click(window(802))
  expect tab.texts(css(".rates b"))[1] == "+₩60,000" and text_of(tab, ".share b") == "₩84,000"

  // A roof adds 300 kWh in January, and 905 in the other months.
  tab.click("All winter")
  expect tab.texts(css(".rates b"))[1] == "+₩147,785"
}

test "what a made-up winter really hides follows its price, and not its weather" {
  tab = open_tab("/")
  tab.click("Show what this made-up winter really hides")
  enter(tab, january_price, "100")
  enter(tab, "Days of heating in January", "20")
  expect tab.texts(css(".rates small"))[1] == "really +₩26,500"

  // Its 265 kWh are then ₩25,572.50.
  enter(tab, january_price, "96.5")
  expect tab.texts(css(".rates small"))[1] == "really +₩25,573"
}

fn january_with_1006_at(kwh: Int) -> Text {
  csv_of("kwh,vacant,celsius,days", [:january], (home, _) => match home.number() {
    503 => ",no,,"
    1006 => "{kwh},yes,-2.0,30"
    else => "1000,no,,"
  })
}

// Whether 1006 is unheated, and what the failed meter in 503 is billed.
fn outcome(tab: BrowserTab) -> (Bool, Int) {
  expect tab.name_of(window(503)) == "503: failed meter"
  tab.click(window(503))
  (tab.name_of(window(1006)) == "1006: unheated", add_up_statement(tab))
}

test "who's unheated follows the weather, in a file and on the page" {
  expect outcome(open_csv(january_with_1006_at(289))) == (true, 101_400)
  tab = open_csv(january_with_1006_at(290))
  expect outcome(tab) == (false, 101_100)
  enter(tab, "Mean outside temperature in January", "−3.4")
  enter(tab, "Days of heating in January", "31")
  expect outcome(tab) == (true, 101_400)
  expect text_of(tab, ".periods [aria-pressed=true] small") == "−3.4°"
}

test "a value that isn't allowed is refused with the reason, and the old figure stays" {
  set_time_limit(120s)
  tab = open_readings(only_in([:february], even_readings(1000)))
  before = text_of(tab, "main")
  for (figure, text) in refused_figures + [(Figure.price, Text(""))] {
    enter(tab, label_of(:february, figure), text)
    reason = match figure {
      :celsius => "Mean outside temperature in February wasn't changed. It has to be from −30.0 to 17.0, in tenths."
      :days =>
        "Days of heating in February wasn't changed. It has to be a whole number from 1 to 29."
      :standing =>
        "Standing charge in February wasn't changed. It has to be whole won from 0 to 100,000."
      :price => "Price of a kWh in February wasn't changed. It has to be from 1 to 1,000 won, with up to two decimals after a point, as in 96.58."
    }

    expect tab.is_visible(reason)
    expect figures_of(tab, :february) == "1.8 28 4400 97" and text_of(tab, "main") == before
    test_tabs.wait(20s)
    expect not tab.is_visible(reason)
  }
}

test "a value at its limit is taken, and the explanation still adds up" {
  tab = open_readings(only_in([:february], even_readings(1000)))
  for (figure, text, written) in accepted_figures {
    enter(tab, label_of(:february, figure), text)
    expect tab.value(label_of(:february, figure)) == written
  }

  expect tab.count(css(".toast")) == 0 and add_up_statement(tab) == 1_100_000
  expect text_of(tab, "#tariff").starts_with("It's ₩100,000 a month and ₩1,000 a kWh")
}

test "a change that would leave a month with no heated home is refused" {
  tab = open_csv("home,month,kwh,vacant,days\n1006,January,300,yes,20\n")
  enter(tab, "Days of heating in January", "31")
  expect tab.is_visible(
    "Days of heating in January wasn't changed. That would leave January with no heated home."
  )
  expect figures_of(tab, :january) == "-3.4 20 4400 97"
  expect tab.name_of(window(1006)) == "1006: ₩33,500"
}

test "on a phone, the price's keypad has a decimal point" {
  tab = open_tab("/")
  expect Figure.all.map(it => tab.attribute(label_of(:january, it), "inputmode") else "")
    == ["text", "numeric", "numeric", "decimal"]
}

test "a whole price is saved without decimals and any other with two, and both come back" {
  months = [Month.december, Month.january]
  tab = open_csv(csv_of("kwh,vacant,price", months, (_, month) => {
    if month == :december { "1000,no,97.00" } else { "1000,no,96.5" }
  }))

  tab.click("Save CSV")
  saved = tab.downloads()[0].text()
  expect saved.lines().count(row => row.contains("December") and row.ends_with(",97")) == 228
  expect saved.lines().count(row => row.contains("January") and row.ends_with(",96.50")) == 228
  tab.click("Make up another")
  expect months.map(month => tab.value(label_of(month, :price))) == ["97", "97"]
  open_text(tab, "saved.csv", saved)
  expect months.map(month => tab.value(label_of(month, :price))) == ["97", "96.50"]
  expect tab.name_of(window(1106)) == "1106: ₩100,900"
  tab.click("December")
  expect tab.name_of(window(1106)) == "1106: ₩101,400"
}

test "at any width from 320 px, no figure or heading is cut off, with a mouse or a finger" {
  set_time_limit(120s)
  tab = test_tabs.open_blank_tab()
  if each(false, true) { tab.add_touch_screen() }
  tab.visit("/")
  enter(tab, january_price, "999.99")
  enter(tab, "Standing charge in January", "100000")
  enter(tab, "Mean outside temperature in January", "-30.0")
  enter(tab, "Mean outside temperature in February", "-29.9")
  expect figures_of(tab, :january) == "-30.0 31 100000 999.99"

  // The table is narrowest where a layout begins, so these include a width just past each switch.
  for width in [320, 340, 360, 375, 390, 412, 521, 761, 800, 1201, 1290, 1440] {
    tab.resize(width, 700)
    tab.focus("Mean outside temperature in February")
    expect_whole_figures(tab)
    tab.click(css(".figures h2"))
    expect_whole_figures(tab)
  }
}

fn expect_whole_figures(tab: BrowserTab) {
  expect not tab.overflows_horizontally(css("html, .figures :is(input, th, th *, td)"))
  panel = tab.bounding_box(css(".figures"))
  for part in [css(".figures table"), january_price] {
    box = tab.bounding_box(part)
    expect panel.x < box.x and box.x + box.width < panel.x + panel.width
  }
}
