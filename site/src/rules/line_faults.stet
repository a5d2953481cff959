// Keeps a fault up a whole line out of the rates. That's too many homes for the regression to see
// as wild, so it would raise the rate that they share to explain them.
import ./observations { Observation, fewest_homes }
import ./regression { Sample }
import ./season { Month }
import ./stats
import ./tower { Home, Line }

// A line's median home has to be this far above its peers' median, as a share of what they use.
const least_fault = 0.1

// Fits the samples, and looks for faulty lines in what that leaves unexplained. If there are any,
// it fits again with an extra unknown for each, which takes up the fault and is then dropped.
//
// Returns the caller's unknowns, and whether each is settled.
pub fn fit_around_faults(
  take samples: List<Sample<Observation>>,
  unknowns: Size,
  baselines: Size,
) -> (List<F64>, List<Bool>) {
  var solution = regression.fit(samples, unknowns, baselines: baselines)
  faults = find_faults(samples.map(sample => fitted(sample, solution)))
  for edit sample in samples {
    if faults.find((sample.source.home.line, sample.source.month)) is some(fault) {
      sample.terms.push(unknowns + fault)
    }
  }

  size = unknowns + faults.size
  if not faults.is_empty() {
    solution = regression.fit(samples, size, baselines: baselines)
  }

  (solution[..unknowns], regression.find_settled(samples, size)[..unknowns])
}

// A heated home's use in a month, and how much of that the first fit left unexplained. Both are in
// kWh per degree day.
data Fitted { home: Home, month: Month, is_corner: Bool, use: F64, residual: F64 }

fn fitted(sample: Sample<Observation>, solution: [F64]) -> Fitted {
  Observation { home, month, exposure, .. } = sample.source
  is_corner = exposure.count(:corner) > 0
  Fitted { home, month, is_corner, use: sample.value, residual: sample.residual(solution) }
}

// Each month is judged by itself, since a fault can begin in any.
fn find_faults(winter: [Fitted]) -> List<(Line, Month)> {
  var faults = List<(Line, Month)>()
  for month in Month.all {
    homes = winter.filter(it => it.month == month)
    for line in 1..=tower.line_count {
      if is_faulty(line, homes) { faults.push((line, month)) }
    }
  }

  faults
}

fn is_end(line: Line) -> Bool { line == 1 or line == tower.line_count }

// A line's peers share the rate that could hide its fault, which is its wing's or a corner wall's.
fn is_faulty(line: Line, homes: [Fitted]) -> Bool {
  own = homes.filter(it => it.home.line == line)
  peers = homes.filter(it => {
    it.home.line != line
      and if is_end(line) { it.is_corner } else { it.home.wing() == tower.wing_of(line) }
  })

  if own.size < fewest_homes or peers.size < fewest_homes { return false }

  // Most of an end line's peers are on the other one, whose thrift mustn't make this look faulty.
  inner = peers.filter(it => not is_end(it.home.line))
  is_above(own, peers) and (inner.is_empty() or is_above(own, inner))
}

fn is_above(own: [Fitted], peers: [Fitted]) -> Bool {
  gap = median_of(own, it => it.residual) - median_of(peers, it => it.residual)
  gap >= least_fault * median_of(peers, it => it.use)
}

fn median_of(homes: [Fitted], figure: fn(Fitted) -> F64) -> F64 {
  stats.median(homes.map(it => figure(it))) else panic("there's at least one home")
}
