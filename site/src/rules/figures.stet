// The figures that each month has of its own.
import ./season { Month }
import ./stats

pub type Tenths = Decimal(1)
pub type Celsius = Tenths where -30.0 <= it <= 17.0
pub type Days = Int where 1 <= it <= 31

// Below this outside temperature, in °C, a home needs heat.
const balance_point: Tenths = 18.0

// The month's mean outside temperature, and its days of heating.
pub data Weather { celsius: Celsius, days: Days }

pub table usual_weather(month: Month) -> Weather {
  :october  => Weather { celsius: 14.6, days: 31 }
  :november => Weather { celsius: 8.2, days: 30 }
  :december => Weather { celsius: -0.6, days: 31 }
  :january  => Weather { celsius: -3.4, days: 31 }
  :february => Weather { celsius: 1.8, days: 28 }
  :march    => Weather { celsius: 5.4, days: 31 }
  :april    => Weather { celsius: 12.0, days: 30 }
}

// How cold the month was, in a unit that the heat lost through a wall is proportional to.
pub fn Weather.degree_days(self) -> F64 { (F64(balance_point) - F64(@celsius)) * F64(@days) }

// The same in tenths, which is exact.
pub fn Weather.degree_day_tenths(self) -> Int { (balance_point - @celsius).units * @days }

pub type StandingCharge = Int where 0 <= it <= 100_000
pub type Hundredths = Decimal(2)
pub type Price = Hundredths where 1 <= it <= 1000

// These are in won, for the month and for a kWh.
pub data Tariff { standing: StandingCharge, price: Price }

pub const usual_tariff = Tariff { standing: 4400, price: 97 }

// What some heat costs, to the nearest won. A half goes away from zero.
pub spec fn Tariff.nearest_won(self, kwh: Int) -> Int {
  opaque

  claim -50 <= 100 * result - @price.units * kwh <= 50
  claim if @price.units % 100 == 0 { 100 * result == @price.units * kwh }

  if kwh < 0 { -((50 - @price.units * kwh) / 100) } else { (@price.units * kwh + 50) / 100 }
}

pub fn Tariff.cost_of(self, kwh: Int) -> Int {
  claim result == @nearest_won(kwh)

  stats.divide_rounded(@price.units * kwh, 100)
}

// It's none if the price has a fraction of a won.
pub fn Tariff.whole_price(self) -> Int? {
  if @price.units % 100 == 0 { @price.units / 100 } else { none }
}

pub data Figures { weather: Weather, tariff: Tariff }

pub fn usual(month: Month) -> Figures {
  Figures { weather: usual_weather(month), tariff: usual_tariff }
}

// A figure's name is its column in a file.
pub table Figure | label: Str {
  celsius        | "Mean outside temperature"
  days           | "Days of heating"
  standing       | "Standing charge"
  price          | "Price of a kWh"
}

// This ends a sentence such as "It has to be …".
pub fn Figure.allowed(self, month: Month) -> Text {
  match self {
    :celsius => "from −30.0 to 17.0, in tenths"
    :days => "a whole number from 1 to {month.most_days}"
    :standing => "whole won from 0 to 100,000"
    :price => "from 1 to 1,000 won, with up to two decimals after a point, as in 96.58"
  }
}

pub fn Figures.text_of(self, figure: Figure) -> Text {
  match figure {
    :celsius => @weather.celsius.text()
    :days => "{@weather.days}"
    :standing => "{@tariff.standing}"
    :price => @tariff.whole_price().map(won => "{won}") else @tariff.price.text()
  }
}

// These figures, with one of them read from the text. It's none if that isn't allowed in the month.
pub fn Figures.changed(self, month: Month, figure: Figure, text: Str) -> Figures? {
  claim if result is some(next) {
    (figure == :celsius or next.weather.celsius == @weather.celsius)
      and (if figure == :days {
        next.weather.days <= month.most_days
      } else {
        next.weather.days == @weather.days
      })
      and (figure == :standing or next.tariff.standing == @tariff.standing)
      and (figure == :price or next.tariff.price == @tariff.price)
  }

  var next = self
  match figure {
    :celsius => next.weather.celsius = try Celsius.of(try Tenths.read(text.replace("−", "-")))
    :days => {
      days = try Days.of(try text.to_int())
      if days > month.most_days { return none }
      next.weather.days = days
    }
    :standing => next.tariff.standing = try StandingCharge.of(try read_won(text))
    :price => next.tariff.price = try Price.of(try read_price(text))
  }

  next
}

// Commas are only taken between thousands, since "97,5" may mean 97.5.
fn read_won(text: Str) -> Int? {
  won = try text.replace(",", "").to_int()
  if text.has(',') and text != won.with_commas() { none } else { won }
}

// Only digits may follow the point, since `Hundredths.read` alone would take an exponent too.
fn read_price(text: Str) -> Hundredths? {
  (whole, after_point) = text.cut('.')
  decimals = after_point else "0"
  if decimals.is_empty() or not decimals.bytes.all(byte => byte.is_digit()) { return none }
  Hundredths.read("{try read_won(whole)}.{decimals}")
}

expect usual_weather(:january).degree_days().is_near(663.4, 0.001)
expect usual_weather(:january).degree_day_tenths() == 6634
