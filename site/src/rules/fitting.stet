// Fits the rates to the observations.
//
// A home's use in a month is taken to be that of a sheltered home in the south wing, plus a rate
// for each of its factors, times the month's degree days. The rates are shared by the whole winter,
// since one month has too few empty homes to learn from.
//
// Two things could bend them. A mild month is given less weight here, and a fault up a whole line
// is allowed for by a second fit, in line_faults.stet.
import ./exposure { Factor }
import ./line_faults { fit_around_faults }
import ./observations { ByMonth, Observation }
import ./regression { Sample }
import ./season { Month }
import ./stats

// A month counts in full if it has this share of the weightiest month's degree days times use.
const full_share = 1.0 / 3.0

// Even the mildest has to outweigh the regression's pull toward 0, for a rate that only it shows.
const least_weight = 0.001

// What a sheltered home uses in each month, and each factor's rate, all in kWh per degree day. A
// rate isn't settled if the observations can't tell it from the others.
pub data Fit { sheltered: ByMonth, rates: List<F64>, is_settled: List<Bool> }
  where rates.size == Factor.all.size and is_settled.size == Factor.all.size

// The regression has an unknown for each month's sheltered home, and then one for each factor.
const first_rate = Month.all.size

pub fn fit(observations: [Observation], degree_days: ByMonth) -> Fit {
  weights = weigh_months(observations, degree_days)
  samples = observations.map(it => sample_of(it, degree_days, weights))
  (unknowns, is_settled) = fit_around_faults(samples, first_rate + Factor.all.size, first_rate)
  Fit {
    sheltered: unknowns[..first_rate],
    rates: unknowns[first_rate..],
    is_settled: is_settled[first_rate..],
  }
}

// A month counts by its degree days times its median use, so it has little say in the rates if it
// was mild, or if hardly anyone heated. Its use for each degree day then tells little about a wall.
fn weigh_months(observations: [Observation], degree_days: ByMonth) -> ByMonth {
  amounts = Month.all.map(month => {
    uses = observations.filter(it => it.month == month).map(it => F64(it.kwh))
    degree_days[Int(month)] * (stats.median(uses) else 0.0)
  })

  most = stats.quantile(amounts, 100) else panic("there are seven months")
  amounts.map(amount => (amount / (full_share * most)).clamp(least_weight, 1.0))
}

fn sample_of(
  observation: Observation,
  degree_days: ByMonth,
  weights: ByMonth,
) -> Sample<Observation> {
  Observation { exposure, month, kwh, .. } = observation
  factors =
    Factor.all.flat_map(factor => List.filled(exposure.count(factor), first_rate + Int(factor)))
  Sample {
    source: observation,
    terms: [Int(month)] + factors,
    value: F64(kwh) / degree_days[Int(month)],
    weight: weights[Int(month)],
  }
}
