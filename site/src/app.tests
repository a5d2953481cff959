import test_tabs { css, open_tab }
import ./rules/made_up
import ./rules/season { Month }

with test_tabs

test "each window shows its own home's reading, for the month that's chosen" {
  records = made_up.winter(1).readings
  tab = open_tab("/")
  expect tab.count(css(".home")) == 228
  for month in [Month.january, Month.april] {
    tab.click(month.label)
    for home in tower.homes {
      shown = match records.status(home, month) {
        :heated(kwh) => "₩{((4400 + 97 * kwh) / 10 * 10).with_commas()}"
        :unheated(_) => "unheated"
        :failed_meter => "failed meter"
      }

      expect tab.name_of(css("#home-{home.number()}")) == "{home.number()}: {shown}"
    }
  }
}
