// Turns the brushed homes into a list of places to inspect.
import ./lens { Lens }
import ./runs { Run }
import ./season { Month, Period }
import ./selection { Selection }
import ./survey { Report, Survey }
import ./tower { Home }

// `won` is what the run's homes paid beyond what's expected, and `excess` is their median.
pub data Finding { key run: Run, won: Int, excess: F64, worst: Home }

spec fn is_suspect(brushed: [Report], home: Home) -> Bool {
  any report in brushed { report.home == home and (report.excess else 0) > 0 }
}

fn homes_of(reports: [Report]) -> Set<Home> {
  claim every home: Home {
    result.has(home) == any report in reports { report.home == home }
  }

  Set.of(reports.map(report => report.home))
}

spec fn has_suspect(brushed: [Report], line: Int, floor: Int) -> Bool {
  tower.home_at(line, floor) is some(home) and is_suspect(brushed, home)
}

// Three or more suspects, one above another, with no more at either end.
spec fn is_stack(brushed: [Report], run: Run) -> Bool {
  run.top - run.bottom >= 2
    and (every floor in run.bottom..=run.top { has_suspect(brushed, run.line, floor) })
    and not has_suspect(brushed, run.line, run.bottom - 1)
    and not has_suspect(brushed, run.line, run.top + 1)
}

// The costliest comes first. A home that used no more than expected is never part of one.
pub fn findings(brushed: [Report]) -> List<Finding> {
  claim every finding in result { is_stack(brushed, finding.run) }
  claim every run: Run {
    if is_stack(brushed, run) {
      any finding in result { finding.run == run }
    }
  }

  claim every at in 1..result.size { result[at - 1].won >= result[at].won }

  suspects = brushed.filter(report => report.excess is some(excess) and excess > 0)
  marked = homes_of(suspects)
  prove every home: Home { marked.has(home) == is_suspect(brushed, home) }
  prove every run: Run {
    is_stack(brushed, run) == runs.is_run(marked, run.line, run.bottom, run.top)
  }

  found = runs.find_runs(marked)
    .map(run => finding_for(run, suspects.filter(report => run.has(report.home))))
  found.sorted_by(finding => -finding.won)
}

// However the homes are brushed, each one in a run was heated and metered at some time in the
// period. So in a month, nobody is sent to inspect a home for a failed meter or for standing empty.
pub proof fn a_failed_meter_joins_no_run(survey: Survey, period: Period, selection: Selection) {
  claim if survey.reports(period) returns reports {
    every finding in findings(reports.filter(report => selection.has(report))) {
      every home: Home {
        if finding.run.has(home) { was_ever_heated(survey, home, period) }
      }
    }
  }

  if survey.reports(period) returns reports {
    suspects_were_heated(survey, period, reports.filter(report => selection.has(report)))
  }
}

proof fn suspects_were_heated(survey: Survey, period: Period, brushed: [Report]) {
  require every report in brushed {
    report.excess is none or was_ever_heated(survey, report.home, period)
  }

  claim every run: Run {
    every home: Home {
      if is_stack(brushed, run) and run.has(home) { was_ever_heated(survey, home, period) }
    }
  }
}

spec fn was_ever_heated(survey: Survey, home: Home, period: Period) -> Bool {
  any month in period.months() { survey.readings.was_heated(home, month) }
}

fn finding_for(run: Run, reports: [Report]) -> Finding {
  claim result.run == run

  worst = reports.max_by(report => report.excess else 0) else panic("a run has homes")
  Finding {
    run,
    won: reports.sum(report => report.statement.amount(:unexplained)),
    excess: Lens.unexplained.median(reports) else panic("a run has homes"),
    worst: worst.home,
  }
}

// The median excess of a run's homes in some month, which shows when the trouble began.
pub fn excess_in(survey: Survey, run: Run, month: Month) -> F64? {
  homes = tower.homes.filter(home => run.has(home))
  Lens.unexplained.median(homes.map(home => survey.report(home, :month(month))))
}
