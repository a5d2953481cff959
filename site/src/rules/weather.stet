// How a group of homes follows the outside temperature.
import ./lens { Lens }
import ./season { Month }
import ./stats
import ./survey { Report }

// Eight in ten of the homes lie between `low` and `high`.
pub data Spread { key month: Month, low: F64, median: F64, high: F64 }

pub const coldest_first: List<Month> = Month.all.sorted_by(month => month.celsius.ordered_bits())

// It's none if none of the homes was heated and metered.
pub fn spread_of(lens: Lens, month: Month, reports: [Report]) -> Spread? {
  values = lens.measures(reports)
  Spread {
    month,
    low: try stats.quantile(values, 10),
    median: try lens.median(reports),
    high: try stats.quantile(values, 90),
  }
}

expect coldest_first[..3] == [Month.january, Month.december, Month.february]
