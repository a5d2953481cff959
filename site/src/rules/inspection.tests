import random
import ./exposure { Factor }
import ./helpers { blank, empty_home, numbered, tidy_winter }
import ./made_up
import ./readings { Reading, Readings }
import ./selection { Band, Floors, Selection }

test "over many winters, the usual brush finds most planted faults and little else" {
  var found = 0, false_alarms = 0
  for seed in 1..=30 {
    made = made_up.winter(seed)
    brush = Selection { band: selection.suspicious }
    reported = findings(Survey(made.readings).reports(:month(:march)), brush)
    found += made.faults.count(fault => reported.any(it => overlaps(it.run, fault)))
    false_alarms += reported.count(it => not made.faults.any(fault => overlaps(it.run, fault)))
  }

  // There are 90. A thrifty household in the middle of one can hide it.
  expect found >= 87 and false_alarms <= 3
}

fn floors_found(survey: Survey, period: Period) -> List<(Int, Int)> {
  findings(survey.reports(period), Selection {})
    .map(finding => (finding.run.bottom, finding.run.top))
}

test "a failed meter or an empty home cuts no run, in its own month or over the winter" {
  var records = tidy_winter()
  for floor in 5..=11 {
    for month in [Month.january, Month.february] {
      records.set(numbered(floor * 100 + 3), month, Reading { kwh: 1300 })
    }
  }

  records.set(numbered(803), :january, each(Reading { kwh: none }, Reading { kwh: 0 }, empty_home))
  survey = Survey(records)
  expect floors_found(survey, :month(:january)) == [(5, 11)]
  expect floors_found(survey, :month(:february)) == [(5, 11)]
  expect floors_found(survey, :winter) == [(5, 11)]
}

test "failed meters are no run, even where the average that they're billed is far too much" {
  var records = helpers.even_readings(900)
  for number in [503, 603, 703] { records.set(numbered(number), :march, Reading { kwh: 0 }) }
  records.set(numbered(2205), :march, Reading { kwh: 99_999 })
  survey = Survey(records)
  expect survey.billed_kwh(numbered(603), :march) == 1340
  expect floors_found(survey, :month(:march)) == []
}

fn overlaps(run: Run, fault: made_up.Fault) -> Bool {
  run.line == fault.line and run.bottom <= fault.top and fault.bottom <= run.top
}

// A line in each wing is thick with wasteful homes, and with homes that can't be judged in some
// months or in any.
fn gappy_winter(seed: Int) -> Readings {
  var rng = random.new(seed), records = helpers.even_readings(1000)
  for home in tower.homes.filter(home => home.line is 3 | 6 | 12) {
    is_never_judged = rng.chance(0.3)
    is_wasteful = rng.chance(0.85)
    for month in Month.all {
      if is_never_judged or rng.chance(0.15) {
        records.set(home, month, if rng.chance(0.5) { blank } else { empty_home })
      } else if is_wasteful {
        records.set(home, month, Reading { kwh: rng.between(1100, 1500) })
      }
    }
  }

  records
}

// A plain version of README.md's rule. It spells a line from the ground up, with an X for a suspect
// and a ? for a home that can't be judged, cuts that where a run must end, and lists each run's Xs.
fn plain_runs(survey: Survey, period: Period, brush: Selection, line: Int) -> List<List<Home>> {
  homes = tower.homes.filter(home => home.line == line)
  var spelled = ""
  for home in homes {
    report = survey.report(home, period)
    if survey.months_in(period).all(month => survey.status(home, month) is not :heated(_)) {
      spelled.add("?")
    } else {
      spelled.add(if brush.has(report) and (report.excess else 0) > 0 { "X" } else { "." })
    }
  }

  var found = List<List<Home>>(), start = 0
  for piece in spelled.replace("???", "...").split('.') {
    suspects = List.filled_by(piece.size, at => start + at).filter(at => spelled[at] == 'X')
    if suspects.size >= 3 { found.push(suspects.map(at => homes[at])) }
    start += piece.size + 1
  }

  found
}

test "every run is listed once and whole, whichever homes can't be judged" (
  seed: u16,
  period: Period,
) {
  set_time_limit(120s)
  survey = Survey(gappy_winter(seed))
  for brush in [
    Selection { band: selection.suspicious },
    Selection { band: Band { from: -10, below: 40 } },
    Selection { band: selection.suspicious, floors: Floors { bottom: 4, top: 15 }, wing: :south },
  ] {
    listed = findings(survey.reports(period), brush)
    var count = 0
    for line in 1..=12 {
      for homes in plain_runs(survey, period, brush, line) {
        run = Run { line, bottom: homes[0].floor, top: homes[homes.size - 1].floor }
        won = homes.sum(home => survey.report(home, period).statement.amount(:unexplained))
        expect listed.filter(it => it.run == run).map(it => (it.homes, it.won)) == [(homes, won)]
        count += 1
      }
    }

    expect listed.size == count
  }
}

test "a fault up the whole of any line is listed, and raises no rate, whenever it began" {
  line = each(1..=12)
  (on_record, faulty) = each(
    (Month.all[..], Month.all[..]),
    (Month.all[..], Month.all[3..]),
    (Month.all[3..4], Month.all[3..4]),
  )

  var heated = 0, counted = 0, rises = List.filled(Factor.all.size, 0)
  for seed in 1..=8 {
    sound = helpers.only_in(on_record, made_up.winter(seed).readings)
    (before, after) =
      (Survey(sound), Survey(helpers.with_line_scaled(sound, line, 125, months: faulty)))
    listed = findings(after.reports(:month(:january)), Selection { band: selection.suspicious })
    heated += sound.heated_uses(:january).count(((home, _)) => home.line == line)
    counted += listed.filter(it => it.run.line == line).sum(it => it.homes.size)
    for at, factor in Factor.all {
      rises[at] += after.estimate.added_by(factor, :january)
        - before.estimate.added_by(factor, :january)
    }
  }

  // A thrifty household can hide its own share of a fault, and cut off a home or two beside it.
  expect counted * 100 >= heated * 80
  expect rises.all(rise => rise / 8 <= 20)
}
