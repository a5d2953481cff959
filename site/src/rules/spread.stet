// How a group of homes' bills or excesses are spread in each month, from the coldest month on.
import ./lens { Lens }
import ./season { Month }
import ./stats
import ./survey { Report, Survey }

// Eight in ten of the homes lie between `low` and `high`.
pub data Spread { key month: Month, low: F64, median: F64, high: F64 }

// The months on record. Of two at one temperature, the earlier comes first.
pub fn coldest_first(survey: Survey) -> List<Month> {
  survey.months_on_record.sorted_by(month => survey.readings.weather(month).celsius)
}

// It's none if none of the homes was heated and metered.
pub fn spread_of(lens: Lens, month: Month, reports: [Report]) -> Spread? {
  values = lens.measures(reports)
  Spread {
    month,
    low: try stats.quantile(values, 10),
    median: try lens.median(reports),
    high: try stats.quantile(values, 90),
  }
}
