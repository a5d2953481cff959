// Sets a home beside others: those that are exposed as it is, and the neighbors that keep it warm.
import ./billing { won_per_kwh }
import ./exposure { neighbor_factor }
import ./season { Month }
import ./survey { Survey }
import ./tower { Home, Side }

fn is_heated(survey: Survey, home: Home, month: Month) -> Bool {
  survey.status(home, month) is :heated(_)
}

// The other homes that were heated, metered and exposed on the same sides, in each of the months.
pub fn similar_homes(survey: Survey, home: Home, months: [Month]) -> List<Home> {
  tower.homes.filter(
    other => other != home and months.all(month => {
      is_heated(survey, other, month)
        and survey.exposure(other, month).is_like(survey.exposure(home, month))
    })
  )
}

// What a heated home would have paid on top, had its heated neighbors all stood empty.
pub fn saved_by_neighbors(survey: Survey, home: Home, months: [Month]) -> Int {
  var kwh = 0
  for month in months.filter(month => is_heated(survey, home, month)) {
    for side in Side.all {
      neighbor = home.neighbor(side) else continue
      if not is_heated(survey, neighbor, month) { continue }
      kwh += survey.estimate.added_by(neighbor_factor(side), month)
    }
  }

  won_per_kwh * kwh
}

// What a home added to its heated neighbors' bills while it was unheated.
pub fn cost_to_neighbors(survey: Survey, home: Home, months: [Month]) -> Int {
  var kwh = 0
  for month in months.filter(month => survey.status(home, month) is :unheated(_)) {
    for side in Side.all {
      neighbor = home.neighbor(side) else continue
      if not is_heated(survey, neighbor, month) { continue }
      kwh += survey.estimate.added_by(neighbor_factor(side.opposite()), month)
    }
  }

  won_per_kwh * kwh
}
