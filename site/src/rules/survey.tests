import ./helpers { numbered, tidy_winter, troubled_winter }
import ./readings { Reading }

test "only the faulty homes have an excess" {
  reports = Survey(tidy_winter()).reports(:month(:january))
  odd = reports
    .filter(report => report.excess != 0)
    .map(report => (report.home.number(), report.excess))
  expect odd == [
    (1502, none), (503, 25), (603, 25), (703, 25), (803, 25), (1006, none), (1207, none),
    (610, none),
  ]
}

test "the winter's bill is the months' bills, and a cold neighbor adds only in its own months" {
  survey = Survey(tidy_winter())
  winter = survey.report(numbered(1602), :winter).statement
  months = Month.all.map(month => survey.report(numbered(1602), :month(month)).statement)
  expect winter.billed == months.sum(statement => statement.billed)

  // December has 576.6 degree days, so January's 150 kWh is 130 then.
  expect months.map(month => month.amount(:exposed(:cold_below))) == [0, 0, 12_610, 14_550, 0, 0, 0]
  expect winter.amount(:exposed(:cold_below)) == 27_160
  expect survey.report(numbered(1602), :winter).excess == 0
}

test "a cold neighbor adds nothing in a month when its meter failed, or the home was empty too" {
  survey = Survey(troubled_winter())
  below = Month.all
    .map(month => survey.explain(numbered(1110), [month]))
    .map(statement => statement.amount(:exposed(:cold_below)) / 97)

  // The rate is fitted to whole kWh, and comes to just under 150 in January. The other months go by
  // their degree days, but in April the meter below failed.
  expect below == [24, 66, 130, 150, 102, 88, 0]
  winter = survey.report(numbered(1110), :winter).statement
  expect winter.amount(:exposed(:cold_below)) == 97 * 560
  expect winter.amount(:exposed(:cold_beside)) == 97 * 35
  expect winter.amount(:exposed(:cold_above)) == 0

  var records = troubled_winter()
  records.set(numbered(1110), :january, helpers.empty_home)
  expect Survey(records).explain(numbered(1110), Month.all).amount(:exposed(:cold_below))
    == 97 * 410
}

test "a month with no heat or no reading doesn't count toward the winter's excess" {
  survey = Survey(tidy_winter())
  (away, unread) = (survey.report(numbered(1502), :winter), survey.report(numbered(1207), :winter))
  expect (away.excess, away.unheated_months, away.failed_months) == (0, 2, 0)
  expect (unread.excess, unread.unheated_months, unread.failed_months) == (0, 0, 1)
}

test "a failed meter is billed for its own month's average" {
  var records = helpers.even_readings(900)
  for at, month in Month.all {
    records.set(numbered(101), month, Reading { kwh: 0, is_vacant: true })
    records.set(numbered(102), month, Reading { kwh: 900 + 227 * at })
  }

  survey = Survey(records)
  expect Month.all.map(month => Int(survey.billed_kwh(numbered(101), month)))
    == [900, 901, 902, 903, 904, 905, 906]
}

test "any records at all are explained to the won" (entries: List<(Home, Month, Reading)>) {
  var records = Readings()
  for (home, month, reading) in entries { records.set(home, month, reading) }
  survey = Survey(records)
  for (home, month, _) in entries {
    report = survey.report(home, :month(month))
    is_on_record = tower.homes.any(other => (records.get(other, month).kwh else 0) > 0)
    charged = if is_on_record { 4400 + 97 * survey.billed_kwh(home, month) } else { 0 }
    expect report.statement.items().sum(item => item.won) == charged - charged % 10
  }
}
