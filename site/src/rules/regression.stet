// Robust linear regression. Ordinary least squares would let a few faulty homes drag every estimate
// up, and so hide part of the excess that we're looking for. This fits again and again, each time
// giving less weight to the samples that are far from the last fit.
import ./stats

const rounds = 16

// A sample that's off by this many times the median error counts for half.
const half_weight_error = 3.5

// This keeps the equations solvable when the samples say nothing about an unknown, which is then 0.
const ridge = 1e-6

// A baseline is pulled toward 0 far more weakly, so that the other unknowns give way first.
const baseline_ridge = 1e-12

// The sample says that the unknowns at `terms` add up to `value`. One may be listed more than once.
// Its weight is how much it counts if it fits well, and is at most 1. Its source is whatever the
// caller made it from, and is never read here.
pub data Sample<Source> { source: Source, terms: List<Int>, value: F64, weight: F64 = 1.0 }

fn bare_sample(terms: List<Int>, value: F64) -> Sample<()> { Sample { source: (), terms, value } }

// The first `baselines` unknowns are given whatever the samples could as well put down to others.
pub fn fit<Source>(samples: [Sample<Source>], unknowns: Size, baselines: Size = 0) -> List<F64> {
  var weights = samples.map(sample => sample.weight)
  for _ in 1..rounds {
    solution = least_squares(samples, weights, unknowns, baselines)
    weights = weigh(samples, solution)
  }

  least_squares(samples, weights, unknowns, baselines)
}

// For each unknown, whether the samples fix its value. They don't if it's in none of them, or only
// ever comes with certain others. To find out, this makes up values in which that unknown is 1 and
// the rest are 0, and sees whether the 1 can be recovered.
pub fn find_settled<Source>(samples: [Sample<Source>], unknowns: Size) -> List<Bool> {
  kinds = Set.of(samples.map(sample => sample.terms)).keys()
  List.filled_by(unknowns, unknown => {
    trial = kinds.map(terms => bare_sample(terms, F64(terms.count(term => term == unknown))))
    least_squares(trial, List.filled(trial.size, 1.0), unknowns, 0)[unknown] > 0.999
  })
}

// How far its value is above what the solution gives.
pub fn Sample.residual(self, solution: [F64]) -> F64 { @value - @terms.sum(term => solution[term]) }

// These are Cauchy's weights. A sample that counts for little has little say in the median error,
// or a crowd of them that happened to agree would make all the others look wild.
fn weigh<Source>(samples: [Sample<Source>], solution: [F64]) -> List<F64> {
  errors = samples.map(sample => (sample.residual(solution).abs(), sample.weight))
  scale = half_weight_error * max(stats.weighted_median(errors) else 0.0, 0.001)
  errors.map(((error, weight)) => weight / (1.0 + (error / scale).powi(2)))
}

// Builds the normal equations, with each one's right side in its last column, and solves them.
fn least_squares<Source>(
  samples: [Sample<Source>],
  weights: [F64],
  unknowns: Size,
  baselines: Size,
) -> List<F64> {
  var equations = List.filled(unknowns, List.filled(unknowns + 1, 0.0))
  for row in 0..unknowns {
    equations[row][row] = if row < baselines { baseline_ridge } else { ridge }
  }

  for at, sample in samples {
    for row in sample.terms {
      for column in sample.terms { equations[row][column] += weights[at] }
      equations[row][unknowns] += weights[at] * sample.value
    }
  }

  solve(equations)
}

// Gauss-Jordan elimination. The matrix is positive definite, so no rows need swapping.
fn solve(take equations: List<List<F64>>) -> List<F64> {
  size = equations.size
  for pivot in 0..size {
    for row in 0..size {
      if row == pivot { continue }
      ratio = equations[row][pivot] / equations[pivot][pivot]
      for column in pivot..=size { equations[row][column] -= ratio * equations[pivot][column] }
    }
  }

  List.filled_by(size, row => equations[row][size] / equations[row][row])
}

test "it solves exact samples, and ignores a wild one" {
  exact: List<Sample<()>> = [
    bare_sample([0], 10.0),
    bare_sample([0, 1], 13.0),
    bare_sample([0, 1, 1], 16.0),
  ]
  solution = fit(exact + exact + exact + [bare_sample([0, 1], 90.0)], 3)
  expect solution[0].is_near(10.0, 0.001) and solution[1].is_near(3.0, 0.001)
  expect solution[2] == 0.0
}

expect fit<()>([], 2) == [0.0, 0.0]

test "two unknowns that always come together aren't settled, and a baseline takes their sum" {
  samples: List<Sample<()>> = [bare_sample([0, 1], 10.0), bare_sample([0, 1, 2], 13.0)]
  expect find_settled(samples, 4) == [false, false, true, false]
  expect fit(samples, 4, baselines: 1).map(value => value.round_to(3)) == [10.0, 0.0, 3.0, 0.0]
}
