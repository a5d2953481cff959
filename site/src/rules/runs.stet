// Finds vertical runs of homes. One home's excess may be a habit, but the same excess on floor
// after floor points to something that they share, such as a riser or a wall.
import ./tower { Home, Line }

pub const shortest_run = 3

pub data Run { line: Line, bottom: tower.Floor, top: tower.Floor }

pub fn Run.height(self) -> Int { @top - @bottom + 1 }

pub fn Run.has(self, home: Home) -> Bool { home.line == @line and @bottom <= home.floor <= @top }

fn is_marked(marked: Set<Home>, line: Line, floor: Int) -> Bool {
  tower.home_at(line, floor) is some(home) and marked.has(home)
}

// A run is tall enough, has no gap, and takes in every marked home that would make it taller.
pub spec fn is_run(marked: Set<Home>, line: Line, bottom: Int, top: Int) -> Bool {
  top - bottom + 1 >= 3
    and (every floor in bottom..=top { is_marked(marked, line, floor) })
    and not is_marked(marked, line, bottom - 1)
    and not is_marked(marked, line, top + 1)
}

// The run that starts on this floor, if one does.
fn run_from(marked: Set<Home>, line: Line, bottom: tower.Floor) -> Run? {
  claim if result is some(run) {
    run.line == line and run.bottom == bottom and is_run(marked, line, bottom, run.top)
  }

  claim every top: tower.Floor {
    if is_run(marked, line, bottom, top) { result == Run { line, bottom, top } }
  }

  if is_marked(marked, line, bottom - 1) { return none }
  var above: Int = bottom
  while is_marked(marked, line, above) { above += 1 }
  if above - bottom < shortest_run { return none }
  Run { line, bottom, top: above - 1 }
}

pub fn find_runs(marked: Set<Home>) -> List<Run> {
  claim every run in result { is_run(marked, run.line, run.bottom, run.top) }
  claim every home: Home {
    every top: tower.Floor {
      run = Run { line: home.line, bottom: home.floor, top }
      if is_run(marked, run.line, run.bottom, run.top) { result.has(run) }
    }
  }

  marked.keys().filter_map(home => run_from(marked, home.line, home.floor))
}
