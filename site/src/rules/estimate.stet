// Estimates what each factor adds to a home's use, and decides which of those rates are known.
//
// observations.stet gathers the homes that were heated and metered. fitting.stet fits the rates to
// them, with little weight on a mild month. line_faults.stet fits again around any faulty line.
import ./exposure { Factor, exposure_of, times_exposed }
import ./fitting { Fit }
import ./observations {
  ByMonth, Observation, count_with, degree_days_of, fewest_homes, is_among, observe, observed,
}
import ./readings { Readings }
import ./season { Month }
import ./tower { Home }

part lemmas/estimate

// An estimate may be negative, if the homes with some factor used less than the others.
pub type EstimatedKwh = Int where -99_999 <= it <= 99_999

// What stands behind a factor's rate: the monthly readings that had it, and the homes they're from.
data Evidence { readings: Int, homes: Int, is_known: Bool }

pub type Estimate { fit: Fit, evidence: List<Evidence>, degree_days: ByMonth }
  where evidence.size == Factor.all.size
  claim every factor: Factor {
    if @evidence[Int(factor)].is_known {
      not is_false_saving(factor, @fit.rates[Int(factor)], @degree_days)
    }
  }

// The fit is given these observations and the degree days, and nothing else of the records.
pub fn Estimate.new(readings: Readings) -> Estimate {
  claim identical(
    result,
    estimate_from(Month.all.flat_map(month => observed(readings, month)), degree_days_of(readings)),
  )

  claim every factor: Factor {
    result.homes_with(factor) == tower.homes.count(home => was_heated_with(readings, home, factor))
  }

  // One or two homes are never enough for a rate, however many readings they have.
  claim every factor: Factor {
    if result.knows(factor) {
      tower.homes.count(home => was_heated_with(readings, home, factor)) >= 3
    }
  }

  observations = Month.all.flat_map(month => observe(readings, month))
  proof exposed_homes_are_observed(readings, observations)
  estimate_from(observations, degree_days_of(readings))
}

spec fn was_heated_with(readings: Readings, home: Home, factor: Factor) -> Bool {
  any month in Month.all {
    readings.was_heated(home, month) and times_exposed(readings, home, month, factor) > 0
  }
}

// A factor with too little behind it is still fitted, so that it doesn't bend the others' rates.
fn estimate_from(observations: [Observation], degree_days: ByMonth) -> Estimate {
  claim every factor: Factor {
    result.homes_with(factor) == tower.homes.count(home => is_among(observations, home, factor))
  }

  claim every factor: Factor {
    if result.knows(factor) { result.homes_with(factor) >= 3 }
  }

  fit = fitting.fit(observations, degree_days)
  evidence = Factor.all.map(factor => {
    (readings, homes) = count_with(observations, factor)
    is_known = fit.is_settled[Int(factor)]
      and homes >= fewest_homes
      and not is_false_saving(factor, fit.rates[Int(factor)], degree_days)
    Evidence { readings, homes, is_known }
  })

  Estimate { fit, evidence, degree_days }
}

// An unheated home can't warm its neighbors, so a saving from one shows only their thrift. This
// goes by whole kWh, as bills do, so that a rate of nothing isn't lost to the fit's last digits.
fn is_false_saving(factor: Factor, rate: F64, degree_days: ByMonth) -> Bool {
  factor.is_neighbor() and degree_days.any(in_month => kwh_over(in_month, rate) < 0)
}

fn kwh_over(degree_days: F64, rate: F64) -> EstimatedKwh {
  (rate * degree_days).round().to_int_clamped(-99_999, 99_999)
}

// What a home with no factors at all uses.
pub fn Estimate.sheltered(self, month: Month) -> EstimatedKwh {
  kwh_over(@degree_days[Int(month)], @fit.sheltered[Int(month)])
}

// Whether the readings show what the factor adds. That takes enough homes with it, some without it,
// and a rate that could be true.
pub fn Estimate.knows(self, factor: Factor) -> Bool { @evidence[Int(factor)].is_known }

// No bill is put down to a factor whose cost is unknown.
pub fn Estimate.added_by(self, factor: Factor, month: Month) -> EstimatedKwh {
  claim @knows(factor) or result == 0
  claim if factor.is_neighbor() { result >= 0 }

  if @knows(factor) { kwh_over(@degree_days[Int(month)], @fit.rates[Int(factor)]) } else { 0 }
}

pub fn Estimate.readings_with(self, factor: Factor) -> Int { @evidence[Int(factor)].readings }

pub fn Estimate.homes_with(self, factor: Factor) -> Int { @evidence[Int(factor)].homes }

// Whether a failed meter is silent or stuck at zero, and whether its home is listed as vacant,
// can't move an estimate. So it doesn't get in as anyone's cold neighbor either.
pub proof fn a_failed_meter_moves_no_estimate(a: Readings, b: Readings) {
  require every month: Month { a.weather(month) == b.weather(month) }
  require every home: Home {
    every month: Month {
      a.get(home, month) == b.get(home, month)
        or (a.meter_failed(home, month) and b.meter_failed(home, month))
    }
  }

  claim if Estimate(a) returns first and Estimate(b) returns second { identical(first, second) }

  same_estimate(a, b)
}

// Nor can a tariff, or anything about a month that isn't on record.
pub proof fn only_recorded_heat_moves_an_estimate(a: Readings, b: Readings) {
  require a.has_same_recorded_heat(b)
  claim if Estimate(a) returns first and Estimate(b) returns second { identical(first, second) }

  same_estimate(a, b)
}
