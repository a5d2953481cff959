// Turns the brushed homes into a list of places to inspect.
import ./lens { Lens }
import ./runs { Run }
import ./season { Month, Period }
import ./selection { Selection }
import ./survey { Report, Survey }
import ./tower { Home }

// `won` is what the run's homes paid beyond what's expected, and `excess` is their median.
pub data Finding { key run: Run, won: Int, excess: F64, worst: Home }

spec fn is_suspect(reports: [Report], brush: Selection, home: Home) -> Bool {
  any report in reports {
    report.home == home and brush.has(report) and (report.excess else 0) > 0
  }
}

// It was unheated or unread in every month of the period, so it has no excess to judge.
spec fn is_unjudged(reports: [Report], home: Home) -> Bool {
  any report in reports { report.home == home and report.excess is none }
}

fn homes_of(reports: [Report]) -> Set<Home> {
  claim every home: Home {
    result.has(home) == any report in reports { report.home == home }
  }

  Set.of(reports.map(report => report.home))
}

spec fn has_suspect(reports: [Report], brush: Selection, line: Int, floor: Int) -> Bool {
  tower.home_at(line, floor) is some(home) and is_suspect(reports, brush, home)
}

spec fn has_unjudged(reports: [Report], line: Int, floor: Int) -> Bool {
  tower.home_at(line, floor) is some(home) and is_unjudged(reports, home)
}

// From one suspect up to another, with only suspects and unjudged homes between them, and never
// three of the unjudged in a row.
spec fn is_stretch(reports: [Report], brush: Selection, line: Int, bottom: Int, top: Int) -> Bool {
  has_suspect(reports, brush, line, bottom)
    and has_suspect(reports, brush, line, top)
    and (every floor in bottom..=top {
      has_suspect(reports, brush, line, floor) or has_unjudged(reports, line, floor)
    })
    and every floor in bottom + 1..top {
      has_suspect(reports, brush, line, floor - 1)
        or has_suspect(reports, brush, line, floor)
        or has_suspect(reports, brush, line, floor + 1)
    }
}

// A stretch with a third suspect between its ends, which is part of no longer stretch.
spec fn is_stack(reports: [Report], brush: Selection, run: Run) -> Bool {
  is_stretch(reports, brush, run.line, run.bottom, run.top)
    and (any floor in run.bottom + 1..run.top { has_suspect(reports, brush, run.line, floor) })
    and (every lower in 1..run.bottom { not is_stretch(reports, brush, run.line, lower, run.top) })
    and every higher in run.top + 1..=tower.floor_count {
      not is_stretch(reports, brush, run.line, run.bottom, higher)
    }
}

// The costliest comes first. A home that used no more than expected is never part of one.
pub fn findings(reports: [Report], brush: Selection) -> List<Finding> {
  claim every finding in result { is_stack(reports, brush, finding.run) }
  claim every run: Run {
    if is_stack(reports, brush, run) {
      any finding in result { finding.run == run }
    }
  }

  claim result.all_distinct(finding => finding.run)
  claim every at in 1..result.size { result[at - 1].won >= result[at].won }

  suspects = reports.filter(report => brush.has(report) and (report.excess else 0) > 0)
  marked = homes_of(suspects)
  prove every home: Home { marked.has(home) == is_suspect(reports, brush, home) }

  found = runs.find_runs(marked)
    .map(run => finding_for(run, suspects.filter(report => run.has(report.home))))
  found.sorted_by(finding => -finding.won)
}

// However the homes are brushed, a run begins and ends on homes that were heated and metered at
// some time in the period, and has a third between them. So nobody is sent to inspect for a failed
// meter or for standing empty.
pub proof fn a_failed_meter_is_no_evidence(survey: Survey, period: Period, brush: Selection) {
  claim if survey.reports(period) returns reports {
    every finding in findings(reports, brush) {
      run = finding.run
      was_ever_heated(survey, period, run.line, run.bottom)
        and was_ever_heated(survey, period, run.line, run.top)
        and any floor in run.bottom + 1..run.top {
          was_ever_heated(survey, period, run.line, floor)
        }
    }
  }
}

spec fn was_ever_heated(survey: Survey, period: Period, line: Int, floor: Int) -> Bool {
  tower.home_at(line, floor) is some(home)
    and any month in period.months() { survey.readings.was_heated(home, month) }
}

fn finding_for(run: Run, reports: [Report]) -> Finding {
  claim result.run == run

  worst = reports.max_by(report => report.excess else 0) else panic("a run has homes")
  Finding {
    run,
    won: reports.sum(report => report.statement.amount(:unexplained)),
    excess: Lens.unexplained.median(reports) else panic("a run has homes"),
    worst: worst.home,
  }
}

// The median excess of a run's homes in some month, which shows when the trouble began.
pub fn excess_in(survey: Survey, run: Run, month: Month) -> F64? {
  homes = tower.homes.filter(home => run.has(home))
  Lens.unexplained.median(homes.map(home => survey.report(home, :month(month))))
}
