import ./stats
import ./survey { Survey }

test "a seed always gives the same winter, and another seed a different one" {
  expect winter(1) == winter(1) and winter(1) != winter(2)
}

// Only twelve households live under the roof, and their habits alone put its estimate some 20 kWh
// out. So this bounds the lean and the usual error, where the true figures are 53 to 265 kWh.
test "the estimates are close to the truth, over fifty winters" {
  estimates = List.filled_by(50, seed => Survey(winter(seed).readings).estimate)
  for factor in Factor.all {
    errors = estimates.map(it => it.added_by(factor, :january) - true_kwh(factor, :january))
    expect errors.sum().abs() / 50 <= 15
    expect errors.sum(error => error.abs()) / 50 <= 25
  }
}

test "the homes in a planted fault stand out, in twenty winters" {
  for seed in 1..=20 {
    made = winter(seed)
    survey = Survey(made.readings)
    for fault in made.faults {
      struck = tower.homes.filter(home => fault.strikes(home, :march))
      excesses = struck.filter_map(home => survey.excess(home, [:march])).map(excess => F64(excess))
      expect struck.size >= 5 and (stats.median(excesses) else 0.0) >= 15.0
    }
  }
}
