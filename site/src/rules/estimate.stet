// Estimates what each factor adds to a home's use, from the homes that were heated and metered.
//
// A home's use in a month is taken to be that of a sheltered home in the south wing, plus a rate
// for each of its factors, times the month's degree days. The rates are shared by the whole winter,
// since one month has too few empty homes to learn from.
import ./exposure { Exposure, Factor, exposure_of }
import ./readings { Kwh, Readings }
import ./regression { Sample }
import ./season { Month }
import ./tower

// An estimate may be negative, if the homes with some factor used less than the others.
pub type EstimatedKwh = Int where -99_999 <= it <= 99_999

const term_count = Month.all.size + Factor.all.size

// There's an unknown for each month's sheltered home and then one for each factor, all of them in
// kWh per degree day. `examples` counts the monthly readings that had each factor.
pub type Estimate { unknowns: List<F64>, examples: List<Int> } where unknowns.size == term_count

fn term_of(factor: Factor) -> Int { Month.all.size + Int(factor) }

pub fn Estimate.new(readings: Readings) -> Estimate {
  var samples = List<Sample>()
  for month in Month.all {
    for home in tower.homes {
      :heated(kwh) = readings.status(home, month) else continue
      samples.push(sample_of(exposure_of(readings, home, month), month, kwh))
    }
  }

  Estimate {
    unknowns: regression.fit(samples, term_count),
    examples: Factor.all.map(factor => samples.count(sample => sample.terms.has(term_of(factor)))),
  }
}

fn sample_of(exposure: Exposure, month: Month, kwh: Kwh) -> Sample {
  factors = Factor.all.flat_map(factor => List.filled(exposure.count(factor), term_of(factor)))
  Sample { terms: [Int(month)] + factors, value: F64(kwh) / month.degree_days() }
}

fn Estimate.kwh(self, term: Int, month: Month) -> EstimatedKwh {
  (@unknowns[term] * month.degree_days()).round().to_int_clamped(-99_999, 99_999)
}

// What a home with no factors at all uses.
pub fn Estimate.sheltered(self, month: Month) -> EstimatedKwh { @kwh(Int(month), month) }

pub fn Estimate.added_by(self, factor: Factor, month: Month) -> EstimatedKwh {
  @kwh(term_of(factor), month)
}

pub fn Estimate.examples_of(self, factor: Factor) -> Int { @examples[Int(factor)] }
