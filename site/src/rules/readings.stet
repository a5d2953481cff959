// The manager's records, and what they say about each home in each month.
import ./season { Month }
import ./tower { Home }

// A heat meter has five digits.
pub type Kwh = Int where 0 <= it <= 99_999

// What the meter showed for a month, if it answered, and whether the home was listed as vacant.
pub data Reading { kwh: Kwh?, is_vacant: Bool = false }

pub type Status = heated(kwh: Kwh) | unheated(kwh: Kwh) | failed_meter

pub fn Status.heated_kwh(self) -> Kwh? {
  if self is :heated(kwh) { kwh } else { none }
}

// The most that the frost guard in an empty home uses, which is about a third of a normal month.
pub table frost_limit(month: Month) -> Kwh {
  :october  => 50
  :november => 140
  :december => 280
  :january  => 320
  :february => 220
  :march    => 190
  :april    => 90
}

// A heated home uses about 1.5 kWh for each degree day. So whatever the table says, a vacant home
// that used over 0.5 had its heating on, and one that used up to 0.45 had only its frost guard.
pub proof fn the_frost_limit_follows_the_weather(month: Month, kwh: Kwh) {
  status = Reading { kwh, is_vacant: true }.status(month)
  claim if F64(kwh) > 0.5 * month.degree_days() { status == :heated(kwh) }
  claim if 0.0 < F64(kwh) <= 0.45 * month.degree_days() { status == :unheated(kwh) }
}

// Even an empty home draws a little heat for its frost guard, so a meter that shows nothing has
// failed. A low reading alone isn't enough either, since the meter may have stopped partway through
// the month. A home is unheated only if the vacancy list and a working meter agree that it is.
pub fn Reading.status(self, month: Month) -> Status {
  claim (result is :failed_meter) == (@kwh is none or @kwh == 0)
  claim (result is :unheated(_)) == (@is_vacant and 0 < (@kwh else 0) <= frost_limit(month))
  claim if result is :heated(used) | :unheated(used) { @kwh == used }

  kwh = @kwh else return :failed_meter
  if kwh == 0 { return :failed_meter }
  if @is_vacant and kwh <= frost_limit(month) { :unheated(kwh) } else { :heated(kwh) }
}

pub type Readings { entries: Map<(Home, Month), Reading> = Map() }

pub fn Readings.new() -> Readings { Readings {} }

// A home that's missing from the records is one whose meter didn't answer.
pub fn Readings.get(self, home: Home, month: Month) -> Reading {
  @entries.get((home, month)) else Reading { kwh: none }
}

pub fn Readings.has(self, home: Home, month: Month) -> Bool { @entries.has((home, month)) }

pub fn Readings.set(edit self, home: Home, month: Month, reading: Reading) {
  claim @get(home, month) == reading
  claim every other: Home {
    every other_month: Month {
      if other != home or other_month != month {
        @get(other, other_month) == old @get(other, other_month)
      }
    }
  }

  @entries[(home, month)] = reading
}

// Claims are written in these terms, which read the records and don't use `status`.
pub spec fn Readings.meter_failed(self, home: Home, month: Month) -> Bool {
  (@get(home, month).kwh else 0) == 0
}

pub spec fn Readings.stood_unheated(self, home: Home, month: Month) -> Bool {
  reading = @get(home, month)
  reading.is_vacant and 0 < (reading.kwh else 0) <= frost_limit(month)
}

pub spec fn Readings.was_heated(self, home: Home, month: Month) -> Bool {
  not @meter_failed(home, month) and not @stood_unheated(home, month)
}

pub spec fn Readings.heated_homes(self, month: Month) -> [Home] {
  tower.homes.filter(home => @was_heated(home, month))
}

pub spec fn Readings.metered(self, home: Home, month: Month) -> Kwh { @get(home, month).kwh else 0 }

pub spec fn Readings.is_on_record(self, month: Month) -> Bool {
  any home in tower.homes { @metered(home, month) > 0 }
}

// The months that have a reading above zero, from October on.
pub fn Readings.months_on_record(self) -> List<Month> {
  claim result == Month.all.filter(month => @is_on_record(month))

  Month.all.filter(month => tower.homes.any(home => @status(home, month) is not :failed_meter))
}

pub fn Readings.status(self, home: Home, month: Month) -> Status {
  claim (result is :failed_meter) == @meter_failed(home, month)
  claim (result is :unheated(_)) == @stood_unheated(home, month)
  claim if result is :heated(used) | :unheated(used) { @get(home, month).kwh == used }

  @get(home, month).status(month)
}

// What each heated home used.
pub fn Readings.heated_uses(self, month: Month) -> List<(Home, Kwh)> {
  claim result == @heated_homes(month).map(home => (home, @metered(home, month)))

  var uses = List<(Home, Kwh)>()
  for at, home in tower.homes {
    invariant uses == tower.homes[..at]
      .filter(done => @was_heated(done, month))
      .map(done => (done, @metered(done, month)))

    if @status(home, month).heated_kwh() is some(kwh) { uses.push((home, kwh)) }
  }

  uses
}

pub fn Readings.unheated_months(self, home: Home, months: [Month]) -> List<Month> {
  claim result == months.filter(month => @stood_unheated(home, month))
  claim result.is_empty() == every month in months { not @stood_unheated(home, month) }

  months.filter(month => @status(home, month) is :unheated(_))
}

pub fn Readings.failed_months(self, home: Home, months: [Month]) -> List<Month> {
  claim result == months.filter(month => @meter_failed(home, month))

  months.filter(month => @status(home, month) is :failed_meter)
}
