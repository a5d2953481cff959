// The figures that each month has of its own.
import ./season { Month }

pub type Tenths = Decimal(1)
pub type Celsius = Tenths where -30.0 <= it <= 17.0
pub type Days = Int where 1 <= it <= 31

// Below this outside temperature, in °C, a home needs heat.
const balance_point: Tenths = 18.0

// The month's mean outside temperature, and its days of heating.
pub data Weather { celsius: Celsius, days: Days }

pub table usual_weather(month: Month) -> Weather {
  :october  => Weather { celsius: 14.6, days: 31 }
  :november => Weather { celsius: 8.2, days: 30 }
  :december => Weather { celsius: -0.6, days: 31 }
  :january  => Weather { celsius: -3.4, days: 31 }
  :february => Weather { celsius: 1.8, days: 28 }
  :march    => Weather { celsius: 5.4, days: 31 }
  :april    => Weather { celsius: 12.0, days: 30 }
}

// How cold the month was, in a unit that the heat lost through a wall is proportional to.
pub fn Weather.degree_days(self) -> F64 { (F64(balance_point) - F64(@celsius)) * F64(@days) }

// The same in tenths, which is exact.
pub fn Weather.degree_day_tenths(self) -> Int { (balance_point - @celsius).units * @days }

pub type StandingCharge = Int where 0 <= it <= 100_000
pub type Price = Int where 1 <= it <= 1000

// These are in won, for the month and for a kWh.
pub data Tariff { standing: StandingCharge, price: Price }

pub const usual_tariff = Tariff { standing: 4400, price: 97 }

pub data Figures { weather: Weather, tariff: Tariff }

pub fn usual(month: Month) -> Figures {
  Figures { weather: usual_weather(month), tariff: usual_tariff }
}

expect usual_weather(:january).degree_days().is_near(663.4, 0.001)
expect usual_weather(:january).degree_day_tenths() == 6634
