// What exposes a home to the cold in one month, beyond the front and back that every home has.
import ./readings { Readings }
import ./season { Month }
import ./tower { Home, Side, Wing }

pub table Factor | label: Str {
  corner         | "Corner wall"
  roof           | "Roof overhead"
  cold_floor     | "Ground or passage below"
  faces_west     | "Faces west"
  faces_east     | "Faces east"
  cold_beside    | "Unheated home next door"
  cold_above     | "Unheated home above"
  cold_below     | "Unheated home below"
}

pub fn Factor.is_neighbor(self) -> Bool { self is :cold_beside | :cold_above | :cold_below }

// Each side has the factor that it's exposed to, or none if it's sheltered.
pub data Exposure { wing: Wing, left: Factor?, right: Factor?, above: Factor?, below: Factor? }

table wing_factor(wing: Wing) -> Factor? {
  :west  => :faces_west
  :south => none
  :east  => :faces_east
}

pub fn Exposure.count(self, factor: Factor) -> Int {
  [@left, @right, @above, @below, wing_factor(@wing)].count(found => found == factor)
}

pub fn Exposure.outside_walls(self) -> Int { 2 + @count(:corner) }

pub fn Exposure.unheated_neighbors(self) -> Int {
  @count(:cold_beside) + @count(:cold_above) + @count(:cold_below)
}

// Homes are alike if they're exposed on the same sides, whichever way they face.
pub fn Exposure.is_like(self, other: Exposure) -> Bool {
  Factor.all.all(factor => {
    factor is :faces_west | :faces_east or @count(factor) == other.count(factor)
  })
}

spec fn is_same_or_heated(side: Factor?, was: Factor?) -> Bool {
  side == was or (side is none and was is some(factor) and factor.is_neighbor())
}

// It's the other's exposure, except that any of its unheated neighbors may be heated.
pub spec fn Exposure.is_as_warm_as(self, other: Exposure) -> Bool {
  @wing == other.wing
    and is_same_or_heated(@left, other.left)
    and is_same_or_heated(@right, other.right)
    and is_same_or_heated(@above, other.above)
    and is_same_or_heated(@below, other.below)
}

fn same_or_heated(side: Factor?) -> List<Factor?> {
  claim every other: Factor? { result.has(other) == is_same_or_heated(other, side) }

  if side is some(factor) and factor.is_neighbor() { [side, none] } else { [side] }
}

// This exposure, and each that it would be if some of its unheated neighbors were heated.
pub fn Exposure.with_neighbors_heated(self) -> List<Exposure> {
  claim every other: Exposure { result.has(other) == other.is_as_warm_as(self) }

  var all = List<Exposure>()
  for left in same_or_heated(@left) {
    for right in same_or_heated(@right) {
      for above in same_or_heated(@above) {
        for below in same_or_heated(@below) {
          all.push(Exposure { wing: @wing, left, right, above, below })
        }
      }
    }
  }

  all
}

table open_factor(side: Side) -> Factor {
  :left or :right => :corner
  :above          => :roof
  :below          => :cold_floor
}

pub table neighbor_factor(side: Side) -> Factor {
  :left or :right => :cold_beside
  :above          => :cold_above
  :below          => :cold_below
}

fn factor_on(readings: Readings, home: Home, month: Month, side: Side) -> Factor? {
  claim result is none or result == open_factor(side) or result == neighbor_factor(side)
  claim (result == open_factor(side)) == (home.beyond(side) is :open_air | :ground)
  claim (result == neighbor_factor(side))
    == (home.neighbor(side) is some(other) and readings.status(other, month) is :unheated(_))

  match home.beyond(side) {
    :open_air | :ground => open_factor(side)
    :home(other) if readings.status(other, month) is :unheated(_) => neighbor_factor(side)
    :home(_) | :stairwell => none
  }
}

spec fn is_chilled(readings: Readings, home: Home, month: Month, side: Side) -> Bool {
  home.neighbor(side) is some(other) and readings.stood_unheated(other, month)
}

// How many times a factor applies to a home, going by the tower and by that one month's records.
pub spec fn times_exposed(readings: Readings, home: Home, month: Month, factor: Factor) -> Int {
  match factor {
    :corner => Int(home.beyond(:left) is :open_air) + Int(home.beyond(:right) is :open_air)
    :roof => Int(home.floor == tower.top_floor(home.line))
    :cold_floor => Int(home.floor == tower.bottom_floor(home.line))
    :faces_west => Int(home.wing() == :west)
    :faces_east => Int(home.wing() == :east)
    :cold_beside =>
      Int(is_chilled(readings, home, month, :left)) + Int(is_chilled(readings, home, month, :right))
    :cold_above => Int(is_chilled(readings, home, month, :above))
    :cold_below => Int(is_chilled(readings, home, month, :below))
  }
}

pub fn exposure_of(readings: Readings, home: Home, month: Month) -> Exposure {
  claim every factor: Factor {
    result.count(factor) == times_exposed(readings, home, month, factor)
  }

  claim result.unheated_neighbors() == Side.all.count(side => {
    home.neighbor(side) is some(other) and readings.status(other, month) is :unheated(_)
  })

  claim result.outside_walls()
    == 2 + [Side.left, Side.right].count(side => home.beyond(side) is :open_air)

  Exposure {
    wing: home.wing(),
    left: factor_on(readings, home, month, :left),
    right: factor_on(readings, home, month, :right),
    above: factor_on(readings, home, month, :above),
    below: factor_on(readings, home, month, :below),
  }
}

// The neighbors that stood unheated in any of the months, each listed once.
pub fn unheated_neighbors_in(readings: Readings, home: Home, months: [Month]) -> List<Home> {
  claim every other: Home {
    was_cold = any month in months { readings.stood_unheated(other, month) }
    result.has(other) == (tower.share_a_surface(home, other) and was_cold)
  }

  claim result.all_distinct(other => other)

  // For one month, they're as many as the bill is explained by.
  claim if months is [month] {
    result.size == exposure_of(readings, home, month).unheated_neighbors()
  }

  home.neighbors().filter(other => not readings.unheated_months(other, months).is_empty())
}

// A home's exposure depends on nothing but that month's weather and its records of the homes that
// it touches. So a vacancy in another month can't change it, and nor can one that's diagonal or
// across a stairwell.
pub proof fn only_touching_homes_matter(a: Readings, b: Readings, home: Home, month: Month) {
  require a.weather(month) == b.weather(month)
  require every other: Home {
    if tower.share_a_surface(home, other) { a.get(other, month) == b.get(other, month) }
  }

  claim exposure_of(a, home, month) == exposure_of(b, home, month)

  prove every side: Side {
    factor_on(a, home, month, side) == factor_on(b, home, month, side)
  }
}

// If every vacant home that it touches has a failed meter, a home has no unheated neighbors.
pub proof fn a_failed_meter_chills_nobody(readings: Readings, home: Home, month: Month) {
  require every other: Home {
    reading = readings.get(other, month)
    if tower.share_a_surface(home, other) and reading.is_vacant {
      reading.kwh is none or reading.kwh == 0
    }
  }

  claim exposure_of(readings, home, month).unheated_neighbors() == 0
}
