import random
import ./helpers { numbered }

fn runs_among(numbers: [Int], unjudged: [Int] = []) -> List<(Int, Int, Int)> {
  marks = Marks {
    suspects: Set.of(numbers.map(numbered)),
    unjudged: Set.of(unjudged.map(numbered)),
  }

  find_runs(marks).map(run => (run.line, run.bottom, run.top))
}

expect runs_among([]) == [] and runs_among([503, 603]) == []

test "homes side by side or on a diagonal aren't a run" {
  expect runs_among([501, 502, 503, 504, 603, 704]) == []
}

test "a gap ends a run, and so does the end of a line" {
  expect runs_among([103, 203, 303, 503, 603, 703, 803]) == [(3, 1, 3), (3, 5, 8)]
  expect runs_among([1601, 1701, 102, 2005, 2105, 2205]) == [(5, 20, 22)]
}

test "a run passes over one or two unjudged homes as often as it needs to, and three split it" {
  expect runs_among([103, 403, 603, 903], unjudged: [203, 303, 503, 703, 803, 1003]) == [(3, 1, 9)]
  expect runs_among([103, 203, 303, 703, 803, 903], unjudged: [403, 503, 603])
    == [(3, 1, 3), (3, 7, 9)]
  expect runs_among([103, 203, 503], unjudged: [303]) == []
}

test "with all homes judged, one is in a run just when it's one of three suspects in a stack" (
  seed: u32,
) {
  var rng = random.new(seed)
  marked = Set.of(rng.sample(tower.homes, 130))
  runs = find_runs(Marks { suspects: marked, unjudged: Set() })
  for home in tower.homes {
    is_stacked = [-2, -1, 0].any(start => {
      [0, 1, 2].all(step => is_among(marked, home.line, home.floor + start + step))
    })

    expect runs.count(run => run.has(home)) == if is_stacked { 1 } else { 0 }
  }
}
