// Estimates what each factor adds to a home's use, from the homes that were heated and metered.
//
// A home's use in a month is taken to be that of a sheltered home in the south wing, plus a rate
// for each of its factors, times the month's degree days. The rates are shared by the whole winter,
// since one month has too few empty homes to learn from.
import ./exposure { Exposure, Factor, exposure_of, times_exposed }
import ./line_faults { Fitted }
import ./readings { Kwh, Readings }
import ./regression { Sample }
import ./season { Month }
import ./stats
import ./tower { Home }

// An estimate may be negative, if the homes with some factor used less than the others.
pub type EstimatedKwh = Int where -99_999 <= it <= 99_999

const term_count = Month.all.size + Factor.all.size

type ByMonth = List<F64> where it.size == Month.all.size

// With fewer homes than this behind it, a rate would only be their habits and faults.
pub const fewest_homes = 3

// A month counts in full if it has this share of the weightiest month's degree days times use.
const full_share = 1.0 / 3.0

// Even the mildest has to outweigh the regression's pull toward 0, for a rate that only it shows.
const least_weight = 0.001

// What stands behind a factor's rate: the monthly readings that had it, and the homes they're from.
data Evidence { readings: Int, homes: Int, is_enough: Bool }

// There's an unknown for each month's sheltered home and then one for each factor, all of them in
// kWh per degree day.
pub type Estimate { unknowns: List<F64>, evidence: List<Evidence>, degree_days: ByMonth }
  where unknowns.size == term_count and evidence.size == Factor.all.size
  claim every factor: Factor {
    if @evidence[Int(factor)].is_enough {
      not is_false_saving(factor, @unknowns[term_of(factor)], @degree_days)
    }
  }

fn term_of(factor: Factor) -> Int { Month.all.size + Int(factor) }

// One home's use in one month, and what it was exposed to then.
data Observation { home: Home, exposure: Exposure, month: Month, kwh: Kwh }

// A month that isn't on record has none, so that its weather can't rule out a rate.
spec fn counted_degree_days(readings: Readings, month: Month) -> F64 {
  if readings.is_on_record(month) { readings.weather(month).degree_days() } else { 0.0 }
}

fn degree_days_of(readings: Readings) -> ByMonth {
  claim identical(result, Month.all.map(month => counted_degree_days(readings, month)))

  on_record = readings.months_on_record()
  Month.all.map(month => {
    if on_record.has(month) { readings.weather(month).degree_days() } else { 0.0 }
  })
}

// The fit is given these observations and the degree days, and nothing else of the records.
pub fn Estimate.new(readings: Readings) -> Estimate {
  claim identical(
    result,
    fit_to(Month.all.flat_map(month => observed(readings, month)), degree_days_of(readings)),
  )

  claim every factor: Factor {
    result.homes_with(factor) == tower.homes.count(home => is_example(readings, home, factor))
  }

  // One or two homes are never enough for a rate, however many readings they have.
  claim every factor: Factor {
    if result.knows(factor) {
      tower.homes.count(home => is_example(readings, home, factor)) >= 3
    }
  }

  observations = Month.all.flat_map(month => observe(readings, month))
  proof examples_are_observed(readings, observations)
  fit_to(observations, degree_days_of(readings))
}

spec fn is_example(readings: Readings, home: Home, factor: Factor) -> Bool {
  any month in Month.all {
    readings.was_heated(home, month) and times_exposed(readings, home, month, factor) > 0
  }
}

// There's one for each heated home, and so none for a failed meter or an unheated home.
spec fn observed(readings: Readings, month: Month) -> [Observation] {
  readings.heated_homes(month).map(home => Observation {
    home,
    exposure: exposure_of(readings, home, month),
    month,
    kwh: readings.metered(home, month),
  })
}

fn observe(readings: Readings, month: Month) -> List<Observation> {
  claim result == observed(readings, month)

  readings.heated_uses(month).map(((home, kwh)) => Observation {
    home,
    exposure: exposure_of(readings, home, month),
    month,
    kwh,
  })
}

// A factor with too little behind it is still fitted, so that it doesn't bend the others' rates.
fn fit_to(observations: [Observation], degree_days: ByMonth) -> Estimate {
  claim every factor: Factor {
    result.homes_with(factor) == tower.homes.count(home => is_among(observations, home, factor))
  }

  claim every factor: Factor {
    if result.knows(factor) { result.homes_with(factor) >= 3 }
  }

  weights = weigh_months(observations, degree_days)
  samples = observations.map(it => sample_of(it, degree_days, weights))
  (unknowns, is_settled) = fit_around_faults(observations, samples)
  evidence = Factor.all.map(factor => {
    (term, homes) = (term_of(factor), count_homes(observations, factor))
    Evidence {
      readings: samples.count(sample => sample.terms.has(term)),
      homes,
      is_enough: is_settled[term]
        and homes >= fewest_homes
        and not is_false_saving(factor, unknowns[term], degree_days),
    }
  })

  Estimate { unknowns, evidence, degree_days }
}

// Returns the unknowns, and whether each is settled. There's a sample for each observation.
//
// A fault up a whole line is too many homes for the regression to see as wild. So each one that's
// found gets an unknown of its own in a second fit, which no explanation uses.
fn fit_around_faults(
  observations: [Observation],
  take samples: List<Sample>,
) -> (List<F64>, List<Bool>) {
  var unknowns = regression.fit(samples, term_count, baselines: Month.all.size)
  faults = line_faults.find(List.filled_by(samples.size, at => Fitted {
    home: observations[at].home,
    month: observations[at].month,
    is_corner: observations[at].exposure.count(:corner) > 0,
    use: samples[at].value,
    excess: samples[at].residual(unknowns),
  }))

  for at, it in observations {
    if faults.find((it.home.line, it.month)) is some(fault) {
      samples[at].terms.push(term_count + fault)
    }
  }

  size = term_count + faults.size
  if not faults.is_empty() {
    unknowns = regression.fit(samples, size, baselines: Month.all.size)
  }

  (unknowns[..term_count], regression.find_settled(samples, size))
}

spec fn is_among(observations: [Observation], home: Home, factor: Factor) -> Bool {
  any it in observations { it.home == home and it.exposure.count(factor) > 0 }
}

fn count_homes(observations: [Observation], factor: Factor) -> Int {
  claim result == tower.homes.count(home => is_among(observations, home, factor))

  exposed = Set.of(observations.filter(it => it.exposure.count(factor) > 0).map(it => it.home))
  prove every home: Home { exposed.has(home) == is_among(observations, home, factor) }
  tower.homes.count(home => exposed.has(home))
}

// An unheated home can't warm its neighbors, so a saving from one shows only their thrift. This
// goes by whole kWh, as bills do, so that a rate of nothing isn't lost to the fit's last digits.
fn is_false_saving(factor: Factor, rate: F64, degree_days: ByMonth) -> Bool {
  factor.is_neighbor() and degree_days.any(in_month => kwh_over(in_month, rate) < 0)
}

// A month counts by its degree days times its median use, so it has little say in the rates if it
// was mild, or if hardly anyone heated. Its use for each degree day then tells little about a wall.
fn weigh_months(observations: [Observation], degree_days: ByMonth) -> ByMonth {
  amounts = Month.all.map(month => {
    uses = observations.filter(it => it.month == month).map(it => F64(it.kwh))
    degree_days[Int(month)] * (stats.median(uses) else 0.0)
  })

  most = stats.quantile(amounts, 100) else panic("there are seven months")
  amounts.map(amount => (amount / (full_share * most)).clamp(least_weight, 1.0))
}

fn sample_of(observation: Observation, degree_days: ByMonth, weights: ByMonth) -> Sample {
  Observation { exposure, month, kwh, .. } = observation
  factors = Factor.all.flat_map(factor => List.filled(exposure.count(factor), term_of(factor)))
  Sample {
    terms: [Int(month)] + factors,
    value: F64(kwh) / degree_days[Int(month)],
    weight: weights[Int(month)],
  }
}

fn kwh_over(degree_days: F64, rate: F64) -> EstimatedKwh {
  (rate * degree_days).round().to_int_clamped(-99_999, 99_999)
}

// What a home with no factors at all uses.
pub fn Estimate.sheltered(self, month: Month) -> EstimatedKwh {
  kwh_over(@degree_days[Int(month)], @unknowns[Int(month)])
}

// Whether the readings show what the factor adds. That takes enough homes with it, some without it,
// and a rate that could be true.
pub fn Estimate.knows(self, factor: Factor) -> Bool { @evidence[Int(factor)].is_enough }

// No bill is put down to a factor whose cost is unknown.
pub fn Estimate.added_by(self, factor: Factor, month: Month) -> EstimatedKwh {
  claim @knows(factor) or result == 0
  claim if factor.is_neighbor() { result >= 0 }

  if @knows(factor) {
    kwh_over(@degree_days[Int(month)], @unknowns[term_of(factor)])
  } else {
    0
  }
}

pub fn Estimate.examples_of(self, factor: Factor) -> Int { @evidence[Int(factor)].readings }

pub fn Estimate.homes_with(self, factor: Factor) -> Int { @evidence[Int(factor)].homes }

// Whether a failed meter is silent or stuck at zero, and whether its home is listed as vacant,
// can't move an estimate. So it doesn't get in as anyone's cold neighbor either.
pub proof fn a_failed_meter_moves_no_estimate(a: Readings, b: Readings) {
  require every month: Month { a.weather(month) == b.weather(month) }
  require every home: Home {
    every month: Month {
      a.get(home, month) == b.get(home, month)
        or (a.meter_failed(home, month) and b.meter_failed(home, month))
    }
  }

  claim if Estimate(a) returns first and Estimate(b) returns second { identical(first, second) }

  prove every month: Month { observed(a, month) == observed(b, month) } by {
    same_observations(a, b, month)
  }

  prove every month: Month { a.is_on_record(month) == b.is_on_record(month) }
  prove identical(degree_days_of(a), degree_days_of(b))
}

// Nor can a tariff, or anything about a month that isn't on record.
pub proof fn only_recorded_heat_moves_an_estimate(a: Readings, b: Readings) {
  require every month: Month {
    a.has_same_heat(b, month) or (not a.is_on_record(month) and not b.is_on_record(month))
  }

  claim if Estimate(a) returns first and Estimate(b) returns second { identical(first, second) }

  prove every month: Month { observed(a, month) == observed(b, month) } by {
    if a.has_same_heat(b, month) {
      same_observations(a, b, month)
    } else {
      filter_none(tower.homes, home => a.was_heated(home, month))
      filter_none(tower.homes, home => b.was_heated(home, month))
    }
  }

  prove every month: Month { a.is_on_record(month) == b.is_on_record(month) }
  prove identical(degree_days_of(a), degree_days_of(b))
}

proof fn same_observations(a: Readings, b: Readings, month: Month) {
  require a.weather(month) == b.weather(month)
  require every home: Home {
    a.get(home, month) == b.get(home, month)
      or (a.meter_failed(home, month) and b.meter_failed(home, month))
  }

  claim observed(a, month) == observed(b, month)

  prove every home: Home {
    a.stood_unheated(home, month) == b.stood_unheated(home, month)
  }

  filter_same(tower.homes, home => a.was_heated(home, month), home => b.was_heated(home, month))
  prove every home: Home { exposure_of(a, home, month) == exposure_of(b, home, month) }
}

proof fn examples_are_observed(readings: Readings, observations: [Observation]) {
  require observations == Month.all.flat_map(month => observed(readings, month))
  claim every factor: Factor {
    tower.homes.count(home => is_among(observations, home, factor))
      == tower.homes.count(home => is_example(readings, home, factor))
  } by {
    prove every home: Home {
      is_among(observations, home, factor) == is_example(readings, home, factor)
    } by {
      prove is_among(observations, home, factor)
        == any month in Month.all { is_among(observed(readings, month), home, factor) }

      prove every month: Month {
        is_among(observed(readings, month), home, factor)
          == (readings.was_heated(home, month) and times_exposed(readings, home, month, factor) > 0)
      } by {
        example_is_observed(readings, home, month, factor)
      }
    }

    count_same(
      tower.homes,
      home => is_among(observations, home, factor),
      home => is_example(readings, home, factor),
    )
  }
}

proof fn example_is_observed(readings: Readings, home: Home, month: Month, factor: Factor) {
  claim is_among(observed(readings, month), home, factor)
    == (readings.was_heated(home, month) and times_exposed(readings, home, month, factor) > 0)

  tower.every_home_is_listed_once()
  if readings.heated_homes(month).find(home) is some(at) {
    prove observed(readings, month)[at].home == home
  }
}
