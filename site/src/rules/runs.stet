// Finds vertical runs of homes. One home's excess may be a habit, but the same excess on floor
// after floor points to something that they share, such as a riser or a wall.
import ./tower { Home, Line }

pub const shortest_run = 3

// The most homes in a row that a run passes over.
const longest_gap = 2

pub data Run { line: Line, bottom: tower.Floor, top: tower.Floor }

pub fn Run.height(self) -> Int { @top - @bottom + 1 }

pub fn Run.has(self, home: Home) -> Bool { home.line == @line and @bottom <= home.floor <= @top }

// A run is made of suspects. An unjudged home says nothing either way, so a run may pass over it.
pub data Marks { suspects: Set<Home>, unjudged: Set<Home> }

fn is_among(homes: Set<Home>, line: Line, floor: Int) -> Bool {
  tower.home_at(line, floor) is some(home) and homes.has(home)
}

// From one suspect up to another, with only suspects and unjudged homes between them, and never
// three of the unjudged in a row.
spec fn is_stretch(marks: Marks, line: Line, bottom: Int, top: Int) -> Bool {
  is_among(marks.suspects, line, bottom)
    and is_among(marks.suspects, line, top)
    and (every floor in bottom..=top {
      is_among(marks.suspects, line, floor) or is_among(marks.unjudged, line, floor)
    })
    and every floor in bottom + 1..top {
      is_among(marks.suspects, line, floor - 1)
        or is_among(marks.suspects, line, floor)
        or is_among(marks.suspects, line, floor + 1)
    }
}

// A run is a stretch with a third suspect between its ends, and is part of no longer stretch.
pub spec fn is_run(marks: Marks, line: Line, bottom: Int, top: Int) -> Bool {
  is_stretch(marks, line, bottom, top)
    and (any floor in bottom + 1..top { is_among(marks.suspects, line, floor) })
    and (every lower in 1..bottom { not is_stretch(marks, line, lower, top) })
    and every higher in top + 1..=tower.floor_count { not is_stretch(marks, line, bottom, higher) }
}

// The next suspect that a run could reach from this floor, going up (1) or down (-1).
fn next_suspect(marks: Marks, line: Line, from: tower.Floor, step: Int) -> tower.Floor? {
  for distance in 1..=longest_gap + 1 {
    floor = from + step * distance
    if is_among(marks.suspects, line, floor) { return floor }
    if not is_among(marks.unjudged, line, floor) { return none }
  }

  none
}

// The run that starts on this floor, if one does.
fn run_from(marks: Marks, line: Line, bottom: tower.Floor) -> Run? {
  claim if result is some(run) {
    run.line == line and run.bottom == bottom and is_run(marks, line, bottom, run.top)
  }

  claim every top: tower.Floor {
    if is_run(marks, line, bottom, top) { result == Run { line, bottom, top } }
  }

  if not is_among(marks.suspects, line, bottom) { return none }
  if next_suspect(marks, line, bottom, -1) is some(lower) {
    prove every top in bottom..=tower.floor_count {
      if is_stretch(marks, line, bottom, top) { is_stretch(marks, line, lower, top) }
    }

    return none
  }

  var top = bottom, count = 1
  while next_suspect(marks, line, top, 1) is some(next) {
    invariant bottom <= top and is_stretch(marks, line, bottom, top)
    invariant count >= 1 and (count >= 2) == (top > bottom)
    invariant (count >= 3) == any floor in bottom + 1..top { is_among(marks.suspects, line, floor) }

    top = next
    count += 1
  }

  prove every higher in top + 1..=tower.floor_count { not is_stretch(marks, line, bottom, higher) }
  if count < shortest_run { return none }
  Run { line, bottom, top }
}

pub fn find_runs(marks: Marks) -> List<Run> {
  claim every run in result { is_run(marks, run.line, run.bottom, run.top) }
  claim every home: Home {
    every top: tower.Floor {
      run = Run { line: home.line, bottom: home.floor, top }
      if is_run(marks, run.line, run.bottom, run.top) { result.has(run) }
    }
  }

  claim result.all_distinct(run => run)

  marks.suspects.keys().filter_map(home => run_from(marks, home.line, home.floor))
}

// A run goes by which homes are marked, and not by the order that they're listed in.
pub proof fn same_marks_make_the_same_runs(a: Marks, b: Marks, run: Run) {
  require every home: Home {
    a.suspects.has(home) == b.suspects.has(home) and a.unjudged.has(home) == b.unjudged.has(home)
  }

  claim is_run(a, run.line, run.bottom, run.top) == is_run(b, run.line, run.bottom, run.top)

  prove every floor: Int {
    is_among(a.suspects, run.line, floor) == is_among(b.suspects, run.line, floor)
      and is_among(a.unjudged, run.line, floor) == is_among(b.unjudged, run.line, floor)
  }
}

// No home is in two different runs.
pub proof fn runs_never_overlap(marks: Marks, a: Run, b: Run, home: Home) {
  require is_run(marks, a.line, a.bottom, a.top) and is_run(marks, b.line, b.bottom, b.top)
  claim if a.has(home) and b.has(home) { a == b }
}
