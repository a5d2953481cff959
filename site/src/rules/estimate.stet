// Estimates what each factor adds to a home's use, from the homes that were heated and metered.
//
// A home's use in a month is taken to be that of a sheltered home in the south wing, plus a rate
// for each of its factors, times the month's degree days. The rates are shared by the whole winter,
// since one month has too few empty homes to learn from.
import ./exposure { Exposure, Factor, exposure_of, times_exposed }
import ./readings { Kwh, Readings }
import ./regression { Sample }
import ./season { Month }
import ./tower { Home }

// An estimate may be negative, if the homes with some factor used less than the others.
pub type EstimatedKwh = Int where -99_999 <= it <= 99_999

const term_count = Month.all.size + Factor.all.size

// There's an unknown for each month's sheltered home and then one for each factor, all of them in
// kWh per degree day. `examples` counts the monthly readings that had each factor.
pub type Estimate { unknowns: List<F64>, is_settled: List<Bool>, examples: List<Int> }
  where unknowns.size == term_count and is_settled.size == term_count

fn term_of(factor: Factor) -> Int { Month.all.size + Int(factor) }

// One home's use in one month, and what it was exposed to then.
data Observation { exposure: Exposure, month: Month, kwh: Kwh }

// The fit is given these observations, and nothing else of the records.
pub fn Estimate.new(readings: Readings) -> Estimate {
  claim identical(result, fit_to(Month.all.flat_map(month => observed(readings, month))))

  // No rate is just the habits of one or two households.
  claim every factor: Factor {
    if result.knows(factor) {
      tower.homes.count(home => is_example(readings, home, factor)) >= 3
    }
  }

  fit_to(Month.all.flat_map(month => observe(readings, month)))
}

spec fn is_example(readings: Readings, home: Home, factor: Factor) -> Bool {
  any month in Month.all {
    readings.was_heated(home, month) and times_exposed(readings, home, month, factor) > 0
  }
}

// There's one for each heated home, and so none for a failed meter or an unheated home.
spec fn observed(readings: Readings, month: Month) -> [Observation] {
  readings.heated_homes(month).map(home => Observation {
    exposure: exposure_of(readings, home, month),
    month,
    kwh: readings.metered(home, month),
  })
}

fn observe(readings: Readings, month: Month) -> List<Observation> {
  claim result == observed(readings, month)

  readings.heated_uses(month)
    .map(((home, kwh)) => Observation { exposure: exposure_of(readings, home, month), month, kwh })
}

fn fit_to(observations: [Observation]) -> Estimate {
  samples = observations.map(it => sample_of(it.exposure, it.month, it.kwh))
  Estimate {
    unknowns: regression.fit(samples, term_count, baselines: Month.all.size),
    is_settled: regression.find_settled(samples, term_count),
    examples: Factor.all.map(factor => samples.count(sample => sample.terms.has(term_of(factor)))),
  }
}

fn sample_of(exposure: Exposure, month: Month, kwh: Kwh) -> Sample {
  factors = Factor.all.flat_map(factor => List.filled(exposure.count(factor), term_of(factor)))
  Sample { terms: [Int(month)] + factors, value: F64(kwh) / month.degree_days() }
}

fn Estimate.kwh(self, term: Int, month: Month) -> EstimatedKwh {
  (@unknowns[term] * month.degree_days()).round().to_int_clamped(-99_999, 99_999)
}

// What a home with no factors at all uses.
pub fn Estimate.sheltered(self, month: Month) -> EstimatedKwh { @kwh(Int(month), month) }

// Whether the readings show what the factor adds. That takes homes with it and homes without it.
pub fn Estimate.knows(self, factor: Factor) -> Bool { @is_settled[term_of(factor)] }

// No bill is put down to a factor whose cost is unknown.
pub fn Estimate.added_by(self, factor: Factor, month: Month) -> EstimatedKwh {
  claim @knows(factor) or result == 0
  claim if factor.is_neighbor() { result >= 0 }

  if @knows(factor) { @kwh(term_of(factor), month) } else { 0 }
}

pub fn Estimate.examples_of(self, factor: Factor) -> Int { @examples[Int(factor)] }

// Whether a failed meter is silent or stuck at zero, and whether its home is listed as vacant,
// can't move an estimate. So it doesn't get in as anyone's cold neighbor either.
pub proof fn a_failed_meter_moves_no_estimate(a: Readings, b: Readings) {
  require every home: Home {
    every month: Month {
      a.get(home, month) == b.get(home, month)
        or (a.meter_failed(home, month) and b.meter_failed(home, month))
    }
  }

  claim if Estimate(a) returns first and Estimate(b) returns second { identical(first, second) }

  prove every month: Month { observed(a, month) == observed(b, month) } by {
    same_observations(a, b, month)
  }
}

proof fn same_observations(a: Readings, b: Readings, month: Month) {
  require every home: Home {
    a.get(home, month) == b.get(home, month)
      or (a.meter_failed(home, month) and b.meter_failed(home, month))
  }

  claim observed(a, month) == observed(b, month)

  prove every home: Home {
    a.stood_unheated(home, month) == b.stood_unheated(home, month)
  }

  filter_same(tower.homes, home => a.was_heated(home, month), home => b.was_heated(home, month))
  prove every home: Home { exposure_of(a, home, month) == exposure_of(b, home, month) }
}
