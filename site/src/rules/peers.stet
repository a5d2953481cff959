// Sets a home beside others: those that are exposed as it is, and the neighbors that keep it warm.
import ./exposure { Factor, neighbor_factor, times_exposed }
import ./readings { Readings }
import ./season { Month }
import ./survey { Survey }
import ./tower { Home, Side }

fn is_heated(survey: Survey, home: Home, month: Month) -> Bool {
  survey.status(home, month) is :heated(_)
}

// The way that a home faces doesn't matter, and nor does whether a wall is on its left or its
// right.
spec fn are_exposed_alike(records: Readings, a: Home, b: Home, month: Month) -> Bool {
  every factor in [Factor.corner, :roof, :cold_floor, :cold_beside, :cold_above, :cold_below] {
    times_exposed(records, a, month, factor) == times_exposed(records, b, month, factor)
  }
}

fn is_peer(survey: Survey, home: Home, other: Home, month: Month) -> Bool {
  claim result
    == (survey.readings.was_heated(other, month)
      and are_exposed_alike(survey.readings, home, other, month))

  is_heated(survey, other, month)
    and survey.exposure(other, month).is_like(survey.exposure(home, month))
}

// The other homes that were heated, metered and exposed on the same sides, in each of the months.
pub fn similar_homes(survey: Survey, home: Home, months: [Month]) -> List<Home> {
  spec records = survey.readings
  claim every other: Home {
    is_alike = every month in months {
      records.was_heated(other, month) and are_exposed_alike(records, home, other, month)
    }

    result.has(other) == (other != home and is_alike)
  }

  claim result.all_distinct(other => other)

  proof tower.every_home_is_listed_once()
  tower.homes.filter(
    other => other != home and months.all(month => is_peer(survey, home, other, month))
  )
}

// The comparison is fair. A heated home is never set beside one whose bill has more or less on it
// for a corner, a roof, a cold floor or a cold neighbor.
pub proof fn peers_pay_the_same_for_exposure(survey: Survey, home: Home, months: [Month]) {
  require every month in months { survey.readings.was_heated(home, month) }

  claim every other in similar_homes(survey, home, months) {
    every factor: Factor {
      if factor is not :faces_west | :faces_east {
        every month in months {
          survey.charge(other, month, factor) == survey.charge(home, month, factor)
        }
      }
    }
  }
}

spec fn has_heated_neighbor(records: Readings, home: Home, month: Month) -> Bool {
  any side: Side {
    home.neighbor(side) is some(other) and records.was_heated(other, month)
  }
}

// What a heated home would have paid on top, had its heated neighbors all stood empty.
pub fn saved_by_neighbors(survey: Survey, home: Home, months: [Month]) -> Int {
  claim result == 0 or any month in months {
    survey.readings.was_heated(home, month) and has_heated_neighbor(survey.readings, home, month)
  }

  heated = months.filter(month => is_heated(survey, home, month))
  sum_for_heated_neighbors(survey, home, heated, side => neighbor_factor(side))
}

// What a home added to its heated neighbors' bills while it was unheated.
pub fn cost_to_neighbors(survey: Survey, home: Home, months: [Month]) -> Int {
  // Nobody is blamed for a failed meter, or for a vacancy in some other month.
  claim result == 0 or any month in months {
    survey.readings.stood_unheated(home, month)
      and has_heated_neighbor(survey.readings, home, month)
  }

  unheated = months.filter(month => survey.status(home, month) is :unheated(_))
  sum_for_heated_neighbors(survey, home, unheated, side => neighbor_factor(side.opposite()))
}

// Adds up a rate for each side that had a heated neighbor, in each of the months.
fn sum_for_heated_neighbors(
  survey: Survey,
  home: Home,
  months: [Month],
  factor_for: pure fn(Side) -> Factor,
) -> Int {
  claim result == 0 or any month in months { has_heated_neighbor(survey.readings, home, month) }

  var won = 0
  for month in months {
    for side in Side.all {
      neighbor = home.neighbor(side) else continue
      if is_heated(survey, neighbor, month) { won += survey.rate(factor_for(side), month) }
    }
  }

  won
}
