// Turns the brushed homes into a list of places to inspect.
import ./lens { Lens }
import ./runs { Run }
import ./season { Month }
import ./stats
import ./survey { Report, Survey }
import ./tower { Home }

// `won` is what the run's homes paid beyond what's expected, and `excess` is their median.
pub data Finding { key run: Run, won: Int, excess: F64, worst: Home }

// The costliest comes first. A home that used no more than expected is never part of one.
pub fn findings(brushed: [Report]) -> List<Finding> {
  suspects = brushed.filter(report => report.excess is some(excess) and excess > 0)
  found = runs.find_runs(Set.of(suspects.map(report => report.home)))
    .map(run => finding_for(run, suspects.filter(report => run.has(report.home))))
  found.sorted_by(finding => -finding.won)
}

fn finding_for(run: Run, reports: [Report]) -> Finding {
  worst = reports.max_by(report => report.excess else 0) else panic("a run has homes")
  Finding {
    run,
    won: reports.sum(report => report.statement.amount(:unexplained)),
    excess: stats.median(Lens.unexplained.measures(reports)) else panic("a run has homes"),
    worst: worst.home,
  }
}

// The median excess of a run's homes in some month, which shows when the trouble began.
pub fn excess_in(survey: Survey, run: Run, month: Month) -> F64? {
  homes = tower.homes.filter(home => run.has(home))
  stats.median(Lens.unexplained.measures(homes.map(home => survey.report(home, :month(month)))))
}
