// What the page shows when a mild month or a faulty line could bend the fit. A bent rate also hides
// runs or makes false ones, so these read both panels.
import test_tabs { BrowserTab, css }
import ../rules/helpers { corner_january, corner_use, only_in, with_line_scaled, with_weather }
import ../rules/made_up
import ../rules/readings { Kwh, Reading }
import ../rules/season { Month }
import ../rules/tower
import ./tabs { add_up_statement, csv_of, open_csv, open_readings, read_won, window }

with test_tabs

fn corner_rate(tab: BrowserTab) -> Int { read_won(tab.texts(css(".rates b"))[0]) }

// The line of each listed run, as in "03".
fn lines_with_runs(tab: BrowserTab) -> List<Text> {
  tab.texts(css(".place")).map(place => Text(place[5..7])).sorted()
}

// How many of a line's homes are in its listed runs, and aren't passed over.
fn homes_in_runs(tab: BrowserTab, line: Int) -> Int {
  var count = 0
  for place in tab.texts(css(".place")) {
    ["Line", number, "floors", bottom, "to", top] = place.words().list() else panic("that's no run")
    if number != "{line.zero_pad(2)}," { continue }
    for floor in (bottom.to_int() else 0)..=(top.to_int() else 0) {
      count += tab.count(css("#home-{floor * 100 + line}:not(.unlit)"))
    }
  }

  count
}

// In January a corner wall adds 200 kWh. In October, hardly anyone heats.
fn idle_october(months: [Month], days: Int, spread: Int) -> BrowserTab {
  open_csv(csv_of("kwh,vacant,days", months, (home, month) => {
    if month == :october { return "{20 + home.floor % spread},no,{days}" }
    "{corner_use(home)},no,"
  }))
}

test "an October in which hardly anyone heated doesn't spoil January" {
  tab = idle_october([:october, :january], each(31, 4), each(5, 1))
  expect 18_400 <= corner_rate(tab) <= 20_400
  tab.click("Brush +12% and up")
  expect lines_with_runs(tab) == []
  tab.click(window(1101))
  expect add_up_statement(tab) == 120_800
}

test "that January alone has its exact rate" {
  expect corner_rate(idle_october([:january], 31, 5)) == 19_400
}

test "an October that's heated far more than its weather suggests doesn't spoil January" {
  records = only_in([:october, :january], made_up.winter(1).readings)
  tab = open_readings(with_weather(records, :october, 16.0, 10))
  expect 18_000 <= corner_rate(tab) <= 22_000
  tab.click("Brush +12% and up")
  expect lines_with_runs(tab) == ["03", "05", "12"]
}

test "a fault up the whole of line 01 is listed, and isn't put down to its corner wall" {
  tab = open_readings(with_line_scaled(made_up.winter(1).readings, 1, 125))
  expect 17_000 <= corner_rate(tab) <= 26_000
  tab.click("Brush +12% and up")
  expect Set.of(lines_with_runs(tab)).keys() == ["01", "03", "05", "12"]
  expect homes_in_runs(tab, 1) >= 12
  tab.click(window(1001))
  expect add_up_statement(tab) == 142_520
}

test "a fault up the whole of line 12 is listed too" {
  tab = open_readings(with_line_scaled(made_up.winter(4).readings, 12, 125))
  expect 16_000 <= corner_rate(tab) <= 23_000
  tab.click("Brush +12% and up")
  expect homes_in_runs(tab, 12) >= 12
}

test "a fault up the whole of a middle line is listed, and hardly moves the wings' rates" {
  tab = open_readings(with_line_scaled(made_up.winter(1).readings, 6, 125))
  expect tab.texts(css(".rates b"))[3..5] == ["+₩5,432", "+₩7,857"]
  tab.click("Brush +12% and up")
  expect tab.texts(css(".place"))[0] == "Line 06, floors 5 to 22"
}

test "a line is taken as faulty from a tenth above its peers, and not just under that" {
  (kwh, rate) = each((Kwh(1321), 19_400), (Kwh(1319), 30_943))
  var records = corner_january(home => home.line is 1 | 12)
  for home in tower.homes.filter(home => home.line == 1) {
    records.set(home, :january, Reading { kwh })
  }

  expect corner_rate(open_readings(records)) == rate
}
