// The steps that estimate.stet's claims are proved by.
part of estimate

// The month has the same weather in both, and the same readings but for how a meter failed.
spec fn is_metered_alike(a: Readings, b: Readings, month: Month) -> Bool {
  a.weather(month) == b.weather(month) and every home: Home {
    a.get(home, month) == b.get(home, month)
      or (a.meter_failed(home, month) and b.meter_failed(home, month))
  }
}

proof fn same_estimate(a: Readings, b: Readings) {
  require every month: Month {
    is_metered_alike(a, b, month) or (not a.is_on_record(month) and not b.is_on_record(month))
  }

  claim if Estimate(a) returns first and Estimate(b) returns second { identical(first, second) }

  prove every month: Month { observed(a, month) == observed(b, month) } by {
    if is_metered_alike(a, b, month) {
      same_observations(a, b, month)
    } else {
      filter_none(tower.homes, home => a.was_heated(home, month))
      filter_none(tower.homes, home => b.was_heated(home, month))
    }
  }

  prove every month: Month { a.is_on_record(month) == b.is_on_record(month) }
  prove identical(degree_days_of(a), degree_days_of(b))
}

proof fn same_observations(a: Readings, b: Readings, month: Month) {
  require is_metered_alike(a, b, month)
  claim observed(a, month) == observed(b, month)

  prove every home: Home {
    a.stood_unheated(home, month) == b.stood_unheated(home, month)
  }

  filter_same(tower.homes, home => a.was_heated(home, month), home => b.was_heated(home, month))
  prove every home: Home { exposure_of(a, home, month) == exposure_of(b, home, month) }
}

proof fn exposed_homes_are_observed(readings: Readings, observations: [Observation]) {
  require observations == Month.all.flat_map(month => observed(readings, month))
  claim every factor: Factor {
    tower.homes.count(home => is_among(observations, home, factor))
      == tower.homes.count(home => was_heated_with(readings, home, factor))
  } by {
    prove every home: Home {
      is_among(observations, home, factor) == was_heated_with(readings, home, factor)
    } by {
      prove is_among(observations, home, factor)
        == any month in Month.all { is_among(observed(readings, month), home, factor) }

      prove every month: Month {
        is_among(observed(readings, month), home, factor)
          == (readings.was_heated(home, month) and times_exposed(readings, home, month, factor) > 0)
      } by {
        exposed_home_is_observed(readings, home, month, factor)
      }
    }
  }
}

proof fn exposed_home_is_observed(readings: Readings, home: Home, month: Month, factor: Factor) {
  claim is_among(observed(readings, month), home, factor)
    == (readings.was_heated(home, month) and times_exposed(readings, home, month, factor) > 0)

  tower.every_home_is_listed_once()
  if readings.heated_homes(month).find(home) is some(at) {
    prove observed(readings, month)[at].home == home
  }
}
