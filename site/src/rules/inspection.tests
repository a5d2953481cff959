import ./helpers { empty_home, numbered, tidy_winter }
import ./made_up
import ./readings { Reading }
import ./selection { Selection }

test "over many winters, the usual brush finds most planted faults and little else" {
  var found = 0, false_alarms = 0
  for seed in 1..=30 {
    made = made_up.winter(seed)
    brush = Selection { band: selection.suspicious }
    brushed = Survey(made.readings).reports(:month(:march)).filter(report => brush.has(report))
    reported = findings(brushed)
    found += made.faults.count(fault => reported.any(it => overlaps(it.run, fault)))
    false_alarms += reported.count(it => not made.faults.any(fault => overlaps(it.run, fault)))
  }

  // There are 90. An empty home or a failed meter in the middle of one can hide it for a month.
  expect found >= 81 and false_alarms <= 3
}

fn floors_found(survey: Survey, period: Period) -> List<(Int, Int)> {
  findings(survey.reports(period)).map(finding => (finding.run.bottom, finding.run.top))
}

test "a failed meter or an empty home cuts a run for its own month, but not for the winter" {
  var records = tidy_winter()
  for floor in 5..=11 {
    for month in [Month.january, Month.february] {
      records.set(numbered(floor * 100 + 3), month, Reading { kwh: 1300 })
    }
  }

  records.set(numbered(803), :january, each(Reading { kwh: none }, Reading { kwh: 0 }, empty_home))
  survey = Survey(records)
  expect floors_found(survey, :month(:january)).sorted() == [(5, 7), (9, 11)]
  expect floors_found(survey, :month(:february)) == [(5, 11)]
  expect floors_found(survey, :winter) == [(5, 11)]
}

test "failed meters are no run, even where the average that they're billed is far too much" {
  var records = helpers.even_readings(900)
  for number in [503, 603, 703] { records.set(numbered(number), :march, Reading { kwh: 0 }) }
  records.set(numbered(2205), :march, Reading { kwh: 99_999 })
  survey = Survey(records)
  expect survey.billed_kwh(numbered(603), :march) == 1340
  expect floors_found(survey, :month(:march)) == []
}

fn overlaps(run: Run, fault: made_up.Fault) -> Bool {
  run.line == fault.line and run.bottom <= fault.top and fault.bottom <= run.top
}
