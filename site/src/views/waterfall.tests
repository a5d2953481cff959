import test_tabs { open_tab }
import ../rules/made_up
import ../rules/season { Month }
import ../rules/tower { Home }
import ./tabs { add_up_statement, window }

with test_tabs

const records = made_up.winter(1).readings

// This works the bill out from the records, without the page's own tariff or averages.
fn true_bill(home: Home, month: Month) -> Int {
  heated = tower.homes.filter_map(other => records.status(other, month).heated_kwh())
  kwh = match records.status(home, month) {
    :heated(used) | :unheated(used) => Int(used)
    :failed_meter => (heated.sum(used => Int(used)) + heated.size / 2) / heated.size
  }

  (4400 + 97 * kwh) / 10 * 10
}

fn check_line(line: Int, period: Str, months: [Month]) {
  tab = open_tab("/")
  tab.click(period)
  for home in tower.homes.filter(home => home.line == line) {
    tab.click(window(home.number()))
    expect add_up_statement(tab) == months.sum(month => true_bill(home, month))
  }
}

test "the lines on the page add up to every home's bill for January" {
  set_time_limit(5m)
  check_line(each(1..=12), "January", [:january])
}

test "the lines on the page add up to every home's bill for the winter" {
  set_time_limit(5m)
  check_line(each(1..=12), "All winter", Month.all)
}
