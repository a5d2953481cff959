// The manager's records, and what they say about each home in each month.
import ./figures { Figure, Figures, Tariff, Weather, usual_weather }
import ./season { Month }
import ./tower { Home }

// A heat meter has five digits.
pub type Kwh = Int where 0 <= it <= 99_999

// What the meter showed for a month, if it answered, and whether the home was listed as vacant.
pub data Reading { kwh: Kwh?, is_vacant: Bool = false }

pub type Status = heated(kwh: Kwh) | unheated(kwh: Kwh) | failed_meter

pub fn Status.heated_kwh(self) -> Kwh? {
  if self is :heated(kwh) { kwh } else { none }
}

// The most that the frost guard in an empty home uses, which is about a third of a normal month.
table usual_frost_limit(month: Month) -> Kwh {
  :october  => 50
  :november => 140
  :december => 280
  :january  => 320
  :february => 220
  :march    => 190
  :april    => 90
}

pub fn frost_limit(month: Month, weather: Weather) -> Int {
  // It's the usual limit, in proportion to the degree days, and rounded down.
  spec usual_tenths = usual_weather(month).degree_day_tenths()
  spec scaled = usual_frost_limit(month) * (180 - weather.celsius.units) * weather.days
  claim result * usual_tenths <= scaled < (result + 1) * usual_tenths

  weather.degree_day_tenths() * usual_frost_limit(month) / usual_weather(month).degree_day_tenths()
}

// A heated home uses about 1.5 kWh for each degree day. So whatever the table says, a vacant home
// that used over 0.5 had its heating on, and one that used up to 0.45 had only its frost guard.
pub proof fn the_frost_limit_follows_the_weather(month: Month, weather: Weather, kwh: Kwh) {
  status = Reading { kwh, is_vacant: true }.status(month, weather)
  claim if 1000 * kwh > 50 * weather.degree_day_tenths() { status == :heated(kwh) }
  claim if 0 < 1000 * kwh <= 45 * weather.degree_day_tenths() { status == :unheated(kwh) }
}

// Even an empty home draws a little heat for its frost guard, so a meter that shows nothing has
// failed. A low reading alone isn't enough either, since the meter may have stopped partway through
// the month. A home is unheated only if the vacancy list and a working meter agree that it is.
pub fn Reading.status(self, month: Month, weather: Weather) -> Status {
  claim (result is :failed_meter) == (@kwh is none or @kwh == 0)
  claim (result is :unheated(_))
    == (@is_vacant and 0 < (@kwh else 0) <= frost_limit(month, weather))
  claim if result is :heated(used) | :unheated(used) { @kwh == used }

  kwh = @kwh else return :failed_meter
  if kwh == 0 { return :failed_meter }
  if @is_vacant and kwh <= frost_limit(month, weather) { :unheated(kwh) } else { :heated(kwh) }
}

pub type Readings { entries: Map<(Home, Month), Reading> = Map(), by_month: List<Figures> }
  where by_month.size == Month.all.size

pub fn Readings.new() -> Readings { Readings { by_month: Month.all.map(figures.usual) } }

pub fn Readings.figures(self, month: Month) -> Figures { @by_month[Int(month)] }

pub fn Readings.weather(self, month: Month) -> Weather { @figures(month).weather }

pub fn Readings.tariff(self, month: Month) -> Tariff { @figures(month).tariff }

pub fn Readings.set_figures(edit self, month: Month, next: Figures) {
  claim every other: Month {
    @figures(other) == if other == month { next } else { old @figures(other) }
  }

  claim every home: Home {
    every other: Month { @get(home, other) == old @get(home, other) }
  }

  @by_month[Int(month)] = next
}

// A home that's missing from the records is one whose meter didn't answer.
pub fn Readings.get(self, home: Home, month: Month) -> Reading {
  @entries.get((home, month)) else Reading { kwh: none }
}

pub fn Readings.has(self, home: Home, month: Month) -> Bool { @entries.has((home, month)) }

pub fn Readings.set(edit self, home: Home, month: Month, reading: Reading) {
  claim @get(home, month) == reading
  claim every other: Month { @figures(other) == old @figures(other) }
  claim every other: Home {
    every other_month: Month {
      if other != home or other_month != month {
        @get(other, other_month) == old @get(other, other_month)
      }
    }
  }

  @entries[(home, month)] = reading
}

// Claims are written in these terms, which read the records and don't use `status`.
pub spec fn Readings.meter_failed(self, home: Home, month: Month) -> Bool {
  (@get(home, month).kwh else 0) == 0
}

pub spec fn Readings.stood_unheated(self, home: Home, month: Month) -> Bool {
  reading = @get(home, month)
  reading.is_vacant and 0 < (reading.kwh else 0) <= frost_limit(month, @weather(month))
}

pub spec fn Readings.was_heated(self, home: Home, month: Month) -> Bool {
  not @meter_failed(home, month) and not @stood_unheated(home, month)
}

pub spec fn Readings.heated_homes(self, month: Month) -> [Home] {
  tower.homes.filter(home => @was_heated(home, month))
}

pub spec fn Readings.metered(self, home: Home, month: Month) -> Kwh { @get(home, month).kwh else 0 }

pub spec fn Readings.is_on_record(self, month: Month) -> Bool {
  opaque

  any home in tower.homes { @metered(home, month) > 0 }
}

// Both have the same readings and weather for the month. Their tariffs may differ.
pub spec fn Readings.has_same_heat_in(self, other: Readings, month: Month) -> Bool {
  @weather(month) == other.weather(month)
    and every home: Home { @get(home, month) == other.get(home, month) }
}

// They differ only in their tariffs, and in months that neither has on record.
pub spec fn Readings.has_same_recorded_heat(self, other: Readings) -> Bool {
  every month: Month {
    @has_same_heat_in(other, month) or (not @is_on_record(month) and not other.is_on_record(month))
  }
}

// The months that have a reading above zero, from October on.
pub fn Readings.months_on_record(self) -> List<Month> {
  claim result == Month.all.filter(month => @is_on_record(month))

  Month.all.filter(month => @has_a_reading(month))
}

fn Readings.has_a_reading(self, month: Month) -> Bool {
  claim result == @is_on_record(month)

  tower.homes.any(home => @status(home, month) is not :failed_meter)
}

pub fn Readings.status(self, home: Home, month: Month) -> Status {
  claim (result is :failed_meter) == @meter_failed(home, month)
  claim (result is :unheated(_)) == @stood_unheated(home, month)
  claim if result is :heated(used) | :unheated(used) { @get(home, month).kwh == used }

  @get(home, month).status(month, @weather(month))
}

// What each heated home used.
pub fn Readings.heated_uses(self, month: Month) -> List<(Home, Kwh)> {
  claim result == @heated_homes(month).map(home => (home, @metered(home, month)))

  var uses = List<(Home, Kwh)>()
  for at, home in tower.homes {
    invariant uses == tower.homes[..at]
      .filter(done => @was_heated(done, month))
      .map(done => (done, @metered(done, month)))

    if @status(home, month).heated_kwh() is some(kwh) { uses.push((home, kwh)) }
  }

  uses
}

pub type Refusal = not_allowed | no_heated_home

// The same records, with one figure changed to what the manager typed.
pub fn Readings.with_figure(self, month: Month, figure: Figure, text: Str) -> Readings {
  claim if succeeds {
    result.figures(month) == @figures(month).changed(month, figure, text)
  }

  claim if succeeds { not result.heated_homes(month).is_empty() }

  // No reading changes, and nor does any other month.
  claim if succeeds {
    every other: Month {
      (other == month or result.figures(other) == @figures(other))
        and every home: Home { result.get(home, other) == @get(home, other) }
    }
  }

  next = @figures(month).changed(month, figure, text) else fail Refusal.not_allowed
  var changed = self
  changed.set_figures(month, next)
  if changed.heated_uses(month).is_empty() { fail Refusal.no_heated_home }
  changed
}

pub fn Readings.unheated_months(self, home: Home, months: [Month]) -> List<Month> {
  claim result == months.filter(month => @stood_unheated(home, month))
  claim result.is_empty() == every month in months { not @stood_unheated(home, month) }

  months.filter(month => @status(home, month) is :unheated(_))
}

pub fn Readings.failed_months(self, home: Home, months: [Month]) -> List<Month> {
  claim result == months.filter(month => @meter_failed(home, month))

  months.filter(month => @status(home, month) is :failed_meter)
}
