// The heating season, and its made-up weather.

// Below this outside temperature, in °C, a home needs heat.
const balance_point = 18.0

// `celsius` is the month's mean outside temperature.
pub table Month | label: Str | short: Str | days: Int | celsius: F64 {
  october       | "October"  | "Oct"      | 31        | 14.6
  november      | "November" | "Nov"      | 30        | 8.2
  december      | "December" | "Dec"      | 31        | -0.6
  january       | "January"  | "Jan"      | 31        | -3.4
  february      | "February" | "Feb"      | 28        | 1.8
  march         | "March"    | "Mar"      | 31        | 5.4
  april         | "April"    | "Apr"      | 30        | 12.0
}

// How cold the month was, in a unit that the heat lost through a wall is proportional to.
pub fn Month.degree_days(self) -> F64 { (balance_point - @celsius) * F64(@days) }

pub type Period = month(Month) | winter

pub fn Period.has(self, month: Month) -> Bool { self == :winter or self == :month(month) }

expect Month.january.degree_days().is_near(663.4, 0.001)
