// How a group of homes follows the outside temperature.
import ./lens { Lens }
import ./season { Month }
import ./stats
import ./survey { Report, Survey }

// Eight in ten of the homes lie between `low` and `high`.
pub data Spread { key month: Month, low: F64, median: F64, high: F64 }

// The months on record. Of two at one temperature, the earlier comes first.
pub fn coldest_first(survey: Survey) -> List<Month> {
  survey.months_on_record.sorted_by(month => survey.readings.weather(month).celsius)
}

// Moves places on an axis, in order, so that each is `gap` after the last and none is past `end`.
pub fn keep_apart(wanted: [Int], gap: Size, end: Int) -> List<Int> {
  claim result.size == wanted.size
  claim every at in 1..result.size { result[at] - result[at - 1] >= gap }
  claim every place in result { place <= end }

  // If there's room for them all, none is pushed off the start.
  claim every at in 0..result.size { result[at] >= min(wanted[0], end - (wanted.size - 1) * gap) }

  var places = List<Int>()
  for at, place in wanted {
    earliest = places.last().map(last => last + gap) else place
    latest = end - (wanted.size - 1 - at) * gap
    places.push(min(max(place, earliest), latest))
  }

  places
}

// It's none if none of the homes was heated and metered.
pub fn spread_of(lens: Lens, month: Month, reports: [Report]) -> Spread? {
  values = lens.measures(reports)
  Spread {
    month,
    low: try stats.quantile(values, 10),
    median: try lens.median(reports),
    high: try stats.quantile(values, 90),
  }
}
