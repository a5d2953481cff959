// Turns the brushed homes into a list of places to inspect.
import ./lens { Lens }
import ./runs { Marks, Run }
import ./season { Month, Period }
import ./selection { Selection }
import ./survey { Report, Survey }
import ./tower { Home }

// `homes` are the run's suspects. `won` is what they paid beyond what's expected, and `excess` is
// their median. The run's other homes are in `passed_over`.
pub data Finding {
  key run: Run,
  homes: List<Home>,
  won: Int,
  excess: F64,
  worst: Home,
  passed_over: List<Report>,
}

fn homes_of(reports: [Report]) -> Set<Home> {
  claim every home: Home {
    result.has(home) == any report in reports { report.home == home }
  }

  Set.of(reports.map(report => report.home))
}

// A suspect is brushed, and used more than expected. An unjudged home has no excess, since it was
// unheated or unread in every month of the period.
fn marks_of(reports: [Report], brush: Selection) -> Marks {
  claim every home: Home {
    result.suspects.has(home) == any report in reports {
      report.home == home and brush.has(report) and (report.excess else 0) > 0
    }
  }

  claim every home: Home {
    result.unjudged.has(home)
      == any report in reports { report.home == home and report.excess is none }
  }

  Marks {
    suspects: homes_of(reports.filter(report => brush.has(report) and (report.excess else 0) > 0)),
    unjudged: homes_of(reports.filter(report => report.excess is none)),
  }
}

// Every run is listed once, and the costliest comes first.
pub fn findings(reports: [Report], brush: Selection) -> List<Finding> {
  spec marked = marks_of(reports, brush)
  claim every finding in result {
    runs.is_run(marked, finding.run.line, finding.run.bottom, finding.run.top)
  }

  claim every run: Run {
    if runs.is_run(marked, run.line, run.bottom, run.top) {
      any finding in result { finding.run == run }
    }
  }

  claim every finding in result {
    every home: Home {
      finding.homes.has(home) == (finding.run.has(home) and marked.suspects.has(home))
    }
  }

  claim every finding in result {
    identical(
      finding.passed_over,
      reports.filter(
        report => finding.run.has(report.home) and not marked.suspects.has(report.home)
      ),
    )
  }

  claim result.all_distinct(finding => finding.run)
  claim every at in 1..result.size { result[at - 1].won >= result[at].won }

  marks = marks_of(reports, brush)
  found = runs.find_runs(marks).map(run => finding_for(run, marks, reports))
  found.sorted_by(finding => -finding.won)
}

// However the homes are brushed, those that a run counts were heated and metered at some time in
// the period. They include both of its ends and a third home. So nobody is sent to inspect for a
// failed meter or for standing empty.
pub proof fn a_failed_meter_is_no_evidence(survey: Survey, period: Period, brush: Selection) {
  claim if survey.reports(period) returns reports {
    every finding in findings(reports, brush) {
      run = finding.run
      (every home in finding.homes { was_ever_heated(survey, home, period) })
        and counts_floor(finding, run.bottom)
        and counts_floor(finding, run.top)
        and any floor in run.bottom + 1..run.top { counts_floor(finding, floor) }
    }
  }

  // Each floor that has a suspect is counted, which gives the third home.
  if survey.reports(period) returns reports and findings(reports, brush) returns found {
    suspects = marks_of(reports, brush).suspects
    prove every finding in found {
      every floor in finding.run.bottom..=finding.run.top {
        if tower.home_at(finding.run.line, floor) is some(home) and suspects.has(home) {
          counts_floor(finding, floor)
        }
      }
    }
  }
}

// Neither a tariff nor a month that isn't on record changes which runs are found.
pub proof fn only_recorded_heat_makes_a_run(
  a: Survey,
  b: Survey,
  period: Period,
  brush: Selection,
) {
  require a.readings.has_same_recorded_heat(b.readings)

  claim if a.reports(period) returns first and b.reports(period) returns second {
    if findings(first, brush) returns these and findings(second, brush) returns those {
      every finding in these {
        any other in those { other.run == finding.run }
      }
    }
  }

  if a.reports(period) returns first and b.reports(period) returns second {
    prove every at in 0..first.size {
      first[at].home == second[at].home and first[at].excess == second[at].excess
    } by {
      survey.only_recorded_heat_is_judged(a, b, first[at].home, period)
    }

    runs_go_by_excess(first, second, brush)
  }
}

proof fn runs_go_by_excess(first: [Report], second: [Report], brush: Selection) {
  require first.size == second.size
  require every at in 0..first.size {
    first[at].home == second[at].home and first[at].excess == second[at].excess
  }

  claim if findings(first, brush) returns these and findings(second, brush) returns those {
    every finding in these {
      any other in those { other.run == finding.run }
    }
  }

  prove every at in 0..first.size { brush.has(first[at]) == brush.has(second[at]) }

  if marks_of(first, brush) returns a and marks_of(second, brush) returns b {
    prove every run: Run {
      runs.is_run(a, run.line, run.bottom, run.top) == runs.is_run(b, run.line, run.bottom, run.top)
    } by {
      runs.same_marks_make_the_same_runs(a, b, run)
    }
  }
}

spec fn counts_floor(finding: Finding, floor: Int) -> Bool {
  tower.home_at(finding.run.line, floor) is some(home) and finding.homes.has(home)
}

spec fn was_ever_heated(survey: Survey, home: Home, period: Period) -> Bool {
  any month in survey.months_in(period) { survey.readings.was_heated(home, month) }
}

fn finding_for(run: Run, marks: Marks, reports: [Report]) -> Finding {
  claim result.run == run
  claim every home: Home {
    result.homes.has(home)
      == (run.has(home)
        and marks.suspects.has(home)
        and any report in reports { report.home == home })
  }

  claim identical(
    result.passed_over,
    reports.filter(report => run.has(report.home) and not marks.suspects.has(report.home)),
  )

  suspects = reports.filter(report => run.has(report.home) and marks.suspects.has(report.home))
  worst = suspects.max_by(report => report.excess else 0) else panic("a run has homes")
  Finding {
    run,
    homes: suspects.map(report => report.home),
    won: suspects.sum(report => report.statement.amount(:unexplained)),
    excess: Lens.unexplained.median(suspects) else panic("a run has homes"),
    worst: worst.home,
    passed_over: reports.filter(
      report => run.has(report.home) and not marks.suspects.has(report.home)
    ),
  }
}

// The median excess of a run's suspects in some month, which shows when the trouble began.
pub fn excess_in(survey: Survey, finding: Finding, month: Month) -> F64? {
  Lens.unexplained.median(finding.homes.map(home => survey.report(home, :month(month))))
}
