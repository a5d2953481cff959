// All that an estimate is made from: what the heated and metered homes used and were exposed to,
// and how cold each month was.
import ./exposure { Exposure, Factor, exposure_of }
import ./readings { Kwh, Readings }
import ./season { Month }
import ./tower { Home }

// What fewer homes than this have in common may be only their habits and faults.
pub const fewest_homes = 3

pub type ByMonth = List<F64> where it.size == Month.all.size

// One home's use in one month, and what it was exposed to then.
pub data Observation { home: Home, exposure: Exposure, month: Month, kwh: Kwh }

// There's one for each heated home, and so none for a failed meter or an unheated home.
pub spec fn observed(readings: Readings, month: Month) -> [Observation] {
  readings.heated_homes(month).map(home => Observation {
    home,
    exposure: exposure_of(readings, home, month),
    month,
    kwh: readings.metered(home, month),
  })
}

pub fn observe(readings: Readings, month: Month) -> List<Observation> {
  claim result == observed(readings, month)

  readings.heated_uses(month).map(((home, kwh)) => Observation {
    home,
    exposure: exposure_of(readings, home, month),
    month,
    kwh,
  })
}

pub spec fn is_among(observations: [Observation], home: Home, factor: Factor) -> Bool {
  any it in observations { it.home == home and it.exposure.count(factor) > 0 }
}

// How many readings had the factor, and how many different homes they're from.
pub fn count_with(observations: [Observation], factor: Factor) -> (Int, Int) {
  claim result.1 == tower.homes.count(home => is_among(observations, home, factor))

  exposed = observations.filter(it => it.exposure.count(factor) > 0).map(it => it.home)
  homes = Set.of(exposed)
  prove every home: Home { homes.has(home) == is_among(observations, home, factor) }
  (exposed.size, tower.homes.count(home => homes.has(home)))
}

// A month that isn't on record has none, so that its weather can't rule out a rate.
pub spec fn counted_degree_days(readings: Readings, month: Month) -> F64 {
  if readings.is_on_record(month) { readings.weather(month).degree_days() } else { 0.0 }
}

pub fn degree_days_of(readings: Readings) -> ByMonth {
  claim identical(result, Month.all.map(month => counted_degree_days(readings, month)))

  on_record = readings.months_on_record()
  Month.all.map(month => {
    if on_record.has(month) { readings.weather(month).degree_days() } else { 0.0 }
  })
}
