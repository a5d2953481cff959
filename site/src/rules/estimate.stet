// Estimates what each factor adds to a home's use, from the homes that were heated and metered.
//
// A home's use in a month is taken to be that of a sheltered home in the south wing, plus a rate
// for each of its factors, times the month's degree days. The rates are shared by the whole winter,
// since one month has too few empty homes to learn from.
import ./exposure { Factor, exposure_of, times_exposed }
import ./line_faults { Fitted }
import ./observations {
  ByMonth, Observation, count_with, degree_days_of, fewest_homes, is_among, observe, observed,
}
import ./readings { Readings }
import ./regression { Sample }
import ./season { Month }
import ./stats
import ./tower { Home }

part lemmas/estimate

// An estimate may be negative, if the homes with some factor used less than the others.
pub type EstimatedKwh = Int where -99_999 <= it <= 99_999

const term_count = Month.all.size + Factor.all.size

// A month counts in full if it has this share of the weightiest month's degree days times use.
const full_share = 1.0 / 3.0

// Even the mildest has to outweigh the regression's pull toward 0, for a rate that only it shows.
const least_weight = 0.001

// What stands behind a factor's rate: the monthly readings that had it, and the homes they're from.
data Evidence { readings: Int, homes: Int, is_known: Bool }

// There's an unknown for each month's sheltered home and then one for each factor, all of them in
// kWh per degree day.
pub type Estimate { unknowns: List<F64>, evidence: List<Evidence>, degree_days: ByMonth }
  where unknowns.size == term_count and evidence.size == Factor.all.size
  claim every factor: Factor {
    if @evidence[Int(factor)].is_known {
      not is_false_saving(factor, @unknowns[term_of(factor)], @degree_days)
    }
  }

fn term_of(factor: Factor) -> Int { Month.all.size + Int(factor) }

// The fit is given these observations and the degree days, and nothing else of the records.
pub fn Estimate.new(readings: Readings) -> Estimate {
  claim identical(
    result,
    fit_to(Month.all.flat_map(month => observed(readings, month)), degree_days_of(readings)),
  )

  claim every factor: Factor {
    result.homes_with(factor) == tower.homes.count(home => was_heated_with(readings, home, factor))
  }

  // One or two homes are never enough for a rate, however many readings they have.
  claim every factor: Factor {
    if result.knows(factor) {
      tower.homes.count(home => was_heated_with(readings, home, factor)) >= 3
    }
  }

  observations = Month.all.flat_map(month => observe(readings, month))
  proof exposed_homes_are_observed(readings, observations)
  fit_to(observations, degree_days_of(readings))
}

spec fn was_heated_with(readings: Readings, home: Home, factor: Factor) -> Bool {
  any month in Month.all {
    readings.was_heated(home, month) and times_exposed(readings, home, month, factor) > 0
  }
}

// A factor with too little behind it is still fitted, so that it doesn't bend the others' rates.
fn fit_to(observations: [Observation], degree_days: ByMonth) -> Estimate {
  claim every factor: Factor {
    result.homes_with(factor) == tower.homes.count(home => is_among(observations, home, factor))
  }

  claim every factor: Factor {
    if result.knows(factor) { result.homes_with(factor) >= 3 }
  }

  weights = weigh_months(observations, degree_days)
  samples = observations.map(it => sample_of(it, degree_days, weights))
  (unknowns, is_settled) = fit_around_faults(observations, samples)
  evidence = Factor.all.map(factor => {
    term = term_of(factor)
    (readings, homes) = count_with(observations, factor)
    Evidence {
      readings,
      homes,
      is_known: is_settled[term]
        and homes >= fewest_homes
        and not is_false_saving(factor, unknowns[term], degree_days),
    }
  })

  Estimate { unknowns, evidence, degree_days }
}

// Returns the unknowns, and whether each is settled. There's a sample for each observation.
//
// A fault up a whole line is too many homes for the regression to see as wild. So each one that's
// found gets an unknown of its own in a second fit, which no explanation uses.
fn fit_around_faults(
  observations: [Observation],
  take samples: List<Sample>,
) -> (List<F64>, List<Bool>) {
  var unknowns = regression.fit(samples, term_count, baselines: Month.all.size)
  faults = line_faults.find(List.filled_by(samples.size, at => Fitted {
    home: observations[at].home,
    month: observations[at].month,
    is_corner: observations[at].exposure.count(:corner) > 0,
    use: samples[at].value,
    excess: samples[at].residual(unknowns),
  }))

  for at, it in observations {
    if faults.find((it.home.line, it.month)) is some(fault) {
      samples[at].terms.push(term_count + fault)
    }
  }

  size = term_count + faults.size
  if not faults.is_empty() {
    unknowns = regression.fit(samples, size, baselines: Month.all.size)
  }

  (unknowns[..term_count], regression.find_settled(samples, size))
}

// An unheated home can't warm its neighbors, so a saving from one shows only their thrift. This
// goes by whole kWh, as bills do, so that a rate of nothing isn't lost to the fit's last digits.
fn is_false_saving(factor: Factor, rate: F64, degree_days: ByMonth) -> Bool {
  factor.is_neighbor() and degree_days.any(in_month => kwh_over(in_month, rate) < 0)
}

// A month counts by its degree days times its median use, so it has little say in the rates if it
// was mild, or if hardly anyone heated. Its use for each degree day then tells little about a wall.
fn weigh_months(observations: [Observation], degree_days: ByMonth) -> ByMonth {
  amounts = Month.all.map(month => {
    uses = observations.filter(it => it.month == month).map(it => F64(it.kwh))
    degree_days[Int(month)] * (stats.median(uses) else 0.0)
  })

  most = stats.quantile(amounts, 100) else panic("there are seven months")
  amounts.map(amount => (amount / (full_share * most)).clamp(least_weight, 1.0))
}

fn sample_of(observation: Observation, degree_days: ByMonth, weights: ByMonth) -> Sample {
  Observation { exposure, month, kwh, .. } = observation
  factors = Factor.all.flat_map(factor => List.filled(exposure.count(factor), term_of(factor)))
  Sample {
    terms: [Int(month)] + factors,
    value: F64(kwh) / degree_days[Int(month)],
    weight: weights[Int(month)],
  }
}

fn kwh_over(degree_days: F64, rate: F64) -> EstimatedKwh {
  (rate * degree_days).round().to_int_clamped(-99_999, 99_999)
}

// What a home with no factors at all uses.
pub fn Estimate.sheltered(self, month: Month) -> EstimatedKwh {
  kwh_over(@degree_days[Int(month)], @unknowns[Int(month)])
}

// Whether the readings show what the factor adds. That takes enough homes with it, some without it,
// and a rate that could be true.
pub fn Estimate.knows(self, factor: Factor) -> Bool { @evidence[Int(factor)].is_known }

// No bill is put down to a factor whose cost is unknown.
pub fn Estimate.added_by(self, factor: Factor, month: Month) -> EstimatedKwh {
  claim @knows(factor) or result == 0
  claim if factor.is_neighbor() { result >= 0 }

  if @knows(factor) {
    kwh_over(@degree_days[Int(month)], @unknowns[term_of(factor)])
  } else {
    0
  }
}

pub fn Estimate.readings_with(self, factor: Factor) -> Int { @evidence[Int(factor)].readings }

pub fn Estimate.homes_with(self, factor: Factor) -> Int { @evidence[Int(factor)].homes }

// Whether a failed meter is silent or stuck at zero, and whether its home is listed as vacant,
// can't move an estimate. So it doesn't get in as anyone's cold neighbor either.
pub proof fn a_failed_meter_moves_no_estimate(a: Readings, b: Readings) {
  require every month: Month { a.weather(month) == b.weather(month) }
  require every home: Home {
    every month: Month {
      a.get(home, month) == b.get(home, month)
        or (a.meter_failed(home, month) and b.meter_failed(home, month))
    }
  }

  claim if Estimate(a) returns first and Estimate(b) returns second { identical(first, second) }

  same_estimate(a, b)
}

// Nor can a tariff, or anything about a month that isn't on record.
pub proof fn only_recorded_heat_moves_an_estimate(a: Readings, b: Readings) {
  require every month: Month {
    a.has_same_heat(b, month) or (not a.is_on_record(month) and not b.is_on_record(month))
  }

  claim if Estimate(a) returns first and Estimate(b) returns second { identical(first, second) }

  same_estimate(a, b)
}
