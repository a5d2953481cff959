// Finds the lines that use too much from top to bottom, so that no rate is raised to explain them.
import ./observations { fewest_homes }
import ./season { Month }
import ./stats
import ./tower { Home, Line }

// A line's median home has to be this far above its peers' median, as a share of what they use.
const least_fault = 0.1

// A heated home's use in a month, and how much of that a first fit left unexplained.
pub data Fitted { home: Home, month: Month, is_corner: Bool, use: F64, excess: F64 }

// Each month is judged by itself, since a fault can begin in any.
pub fn find(winter: [Fitted]) -> List<(Line, Month)> {
  var faults = List<(Line, Month)>()
  for month in Month.all {
    homes = winter.filter(it => it.month == month)
    for line in 1..=tower.line_count {
      if is_faulty(line, homes) { faults.push((line, month)) }
    }
  }

  faults
}

fn is_end(line: Line) -> Bool { line == 1 or line == tower.line_count }

// A line's peers share the rate that could hide its fault, which is its wing's or a corner wall's.
fn is_faulty(line: Line, homes: [Fitted]) -> Bool {
  own = homes.filter(it => it.home.line == line)
  peers = homes.filter(it => {
    it.home.line != line
      and if is_end(line) { it.is_corner } else { it.home.wing() == tower.wing_of(line) }
  })

  if own.size < fewest_homes or peers.size < fewest_homes { return false }

  // Most of an end line's peers are on the other one, whose thrift mustn't make this look faulty.
  inner = peers.filter(it => not is_end(it.home.line))
  is_above(own, peers) and (inner.is_empty() or is_above(own, inner))
}

fn is_above(own: [Fitted], peers: [Fitted]) -> Bool {
  gap = median_of(own, it => it.excess) - median_of(peers, it => it.excess)
  gap >= least_fault * median_of(peers, it => it.use)
}

fn median_of(homes: [Fitted], figure: fn(Fitted) -> F64) -> F64 {
  stats.median(homes.map(it => figure(it))) else panic("there's at least one home")
}
