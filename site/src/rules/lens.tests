import random
import ./helpers { tidy_winter }
import ./readings { Reading }
import ./season { Month }

type Percent = Int where 0 <= it <= 100

test "however many homes lose a month's reading, the colors span much of what they paid" (
  seed: u16,
  lost: Percent,
) {
  var rng = random.new(seed), records = tidy_winter()
  for home in rng.sample(tower.homes, tower.homes.size * lost / 100) {
    records.set(home, Month.all[rng.below(Month.all.size)], Reading { kwh: none })
  }

  reports = Survey(records).reports(:winter)
  span = Lens.billed.color_span(reports)
  bills = reports.map(report => F64(report.statement.billed))
  expect span.low < span.high
  expect bills.count(bill => span.low <= bill <= span.high) >= bills.size * 45 / 100
}
