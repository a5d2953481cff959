// Makes up a winter's records from a seed. The estimate never sees the figures here, so it has to
// find them again in the readings.
import random { Rng }
import ./exposure { Factor, exposure_of }
import ./figures { usual_weather }
import ./readings { Kwh, Reading, Readings }
import ./season { Month }
import ./tower { Home, Line, Wing }

// These are all in kWh per degree day.
const sheltered_rate = 1.45
const frost_guard_rate = 0.12

table true_rate(factor: Factor) -> F64 {
  :corner      => 0.32
  :roof        => 0.40
  :cold_floor  => 0.30
  :faces_west  => 0.08
  :faces_east  => 0.13
  :cold_beside => 0.14
  :cold_above  => 0.18
  :cold_below  => 0.24
}

pub fn true_kwh(factor: Factor, month: Month) -> Kwh { whole_kwh(true_rate(factor), month) }

fn whole_kwh(rate: F64, month: Month) -> Kwh {
  (rate * usual_weather(month).degree_days()).round().to_int_clamped(1, 99_999)
}

// Something that wastes heat in several homes, one above another, from some month on.
pub data Fault { what: Text, line: Line, bottom: Int, top: Int, since: Month, percent: Int }

fn Fault.strikes(self, home: Home, month: Month) -> Bool {
  home.line == @line and @bottom <= home.floor <= @top and Int(month) >= Int(@since)
}

table FaultKind | what: Str                                 | since: Month {
  insulation    | "Insulation has slipped in a wall cavity" | :october
  joint         | "A panel joint lets in the wind"          | :october
  riser         | "A valve on the riser has stuck open"     | :january
}

pub data MadeUp { readings: Readings, faults: List<Fault> }

pub fn winter(seed: Int) -> MadeUp {
  var rng = random.new(seed)
  faults = plant_faults(edit rng)

  // Homes lose heat to a cold neighbor whether or not its meter works, so meters fail last.
  var records = Readings()
  empty_some_homes(edit records, edit rng)
  for home in tower.homes { heat(edit records, home, faults, edit rng) }
  break_meters(edit records, edit rng)
  MadeUp { readings: records, faults }
}

// Each wing gets one fault.
fn plant_faults(edit rng: Rng) -> List<Fault> {
  var kinds: List<FaultKind> = FaultKind.all
  rng.shuffle(edit kinds)

  var faults = List<Fault>()
  for wing, kind in kinds {
    line = wing * tower.lines_per_wing + rng.between(1, tower.lines_per_wing)
    height = rng.between(5, 7)
    bottom = rng.between(3, tower.top_floor(line) - height)
    (top, percent) = (bottom + height - 1, rng.between(24, 30))
    faults.push(Fault { what: kind.what, line, bottom, top, since: kind.since, percent })
  }

  faults
}

fn some_months(edit rng: Rng, longest: Int) -> List<Month> {
  first = rng.below(Month.all.size)
  Month.all[first..min(first + rng.between(1, longest), Month.all.size)]
}

fn empty_some_homes(edit records: Readings, edit rng: Rng) {
  for home in rng.sample(tower.homes, 30) {
    for month in some_months(edit rng, 4) {
      kwh = whole_kwh(frost_guard_rate * (0.7 + 0.6 * rng.float()), month)
      records.set(home, month, Reading { kwh, is_vacant: true })
    }
  }
}

// A few households like it much warmer or much cooler than the rest.
fn habit(edit rng: Rng) -> F64 {
  match rng.below(40) {
    0 => 1.24
    1 => 0.78
    else => 1.0 + 0.05 * rng.normal()
  }
}

fn heat(edit records: Readings, home: Home, faults: [Fault], edit rng: Rng) {
  household = habit(edit rng)
  for month in Month.all {
    if records.get(home, month).is_vacant { continue }
    exposed = exposure_of(records, home, month)
    needed =
      sheltered_rate + Factor.all.sum(factor => F64(exposed.count(factor)) * true_rate(factor))
    wasted = faults.filter(fault => fault.strikes(home, month)).sum(fault => fault.percent)
    rate = needed * (household + F64(wasted) / 100.0 + 0.02 * rng.normal())

    // Now and then a family goes away and leaves the heating on.
    records.set(home, month, Reading { kwh: whole_kwh(rate, month), is_vacant: rng.chance(0.004) })
  }
}

// Some meters stop answering and some stick at zero. One of them is in a home that's empty.
fn break_meters(edit records: Readings, edit rng: Rng) {
  for home in rng.sample(tower.homes, 10) {
    kwh: Kwh? = if rng.chance(0.5) { none } else { 0 }
    for month in some_months(edit rng, 3) {
      records.set(home, month, Reading { ..records.get(home, month), kwh })
    }
  }

  empty = tower.homes.filter(home => records.status(home, :january) is :unheated(_))
  if rng.choice(empty) is some(home) {
    records.set(home, :january, Reading { kwh: 0, is_vacant: true })
  }
}
