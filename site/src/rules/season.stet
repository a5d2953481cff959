// The months of the heating season.

pub table Month | label: Str | short: Str | most_days: Int {
  october       | "October"  | "Oct"      | 31
  november      | "November" | "Nov"      | 30
  december      | "December" | "Dec"      | 31
  january       | "January"  | "Jan"      | 31
  february      | "February" | "Feb"      | 29
  march         | "March"    | "Mar"      | 31
  april         | "April"    | "Apr"      | 30
}

pub type Period = month(Month) | winter

pub fn Period.has(self, month: Month) -> Bool { self == :winter or self == :month(month) }
