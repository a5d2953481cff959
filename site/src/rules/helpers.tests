// The winters that the tests share. Helpers for driving the page are in views/tabs.tests.
import ./exposure { Factor }
import ./figures { Celsius, Days, Figure, Figures, Weather, usual_weather }
import ./readings { Kwh, Reading, Readings }
import ./season { Month }
import ./tower { Home }

pub fn numbered(number: Int) -> Home {
  tower.home_numbered(number) else panic("there's no such home")
}

// Every home is lived in, and uses the same in every month, so no exposure adds anything.
pub fn even_readings(kwh: Kwh) -> Readings {
  var even = Readings()
  for home in tower.homes {
    for month in Month.all { even.set(home, month, Reading { kwh }) }
  }

  even
}

// These are a home that's unheated in any usual month, a failed meter, and 30% over 1,000 kWh.
pub const empty_home = Reading { kwh: 30, is_vacant: true }
pub const blank = Reading { kwh: none }
pub const high = Reading { kwh: 1300 }

// Even readings of 1,000 kWh, from which some homes stand out. Each change gives its reading to the
// homes that it lists, in each of the months. If none stands out, use `even_readings`.
pub fn level_winter(changes: [(List<Int>, Reading)], months: [Month] = [:january]) -> Readings {
  var level = even_readings(1000)
  for (numbers, reading) in changes {
    for number in numbers {
      for month in months { level.set(numbered(number), month, reading) }
    }
  }

  level
}

fn has_corner_wall(home: Home) -> Bool {
  home.beyond(:left) is :open_air or home.beyond(:right) is :open_air
}

// What a home uses in a winter with no noise, in which only a corner wall adds anything.
pub fn corner_use(home: Home, with_corner: Kwh = 1200) -> Kwh {
  if has_corner_wall(home) { with_corner } else { 1000 }
}

// That winter's January. A corner home only has a reading if `is_read` picks it.
pub fn corner_january(is_read: fn(Home) -> Bool) -> Readings {
  var records = Readings()
  for home in tower.homes {
    if has_corner_wall(home) and not is_read(home) { continue }
    records.set(home, :january, Reading { kwh: corner_use(home) })
  }

  records
}

// The same records, without any other month's rows.
pub fn only_in(months: [Month], records: Readings) -> Readings {
  var part = Readings()
  for home in tower.homes {
    for month in months { part.set(home, month, records.get(home, month)) }
  }

  part
}

pub fn with_weather(
  take records: Readings,
  month: Month,
  celsius: Celsius,
  days: Days,
) -> Readings {
  records.set_figures(month, Figures {
    ..records.figures(month),
    weather: Weather { celsius, days },
  })

  records
}

// Values at and beyond the limits, all for February.
pub const refused_figures: List<(Figure, Text)> = [
  (:celsius, "17.1"), (:celsius, "1.25"), (:celsius, "-30.1"), (:days, "0"), (:days, "30"),
  (:days, "2.5"), (:standing, "-1"), (:standing, "100001"), (:price, "0"), (:price, "1001"),
  (:price, "97,5"), (:price, "abc"), (:price, "96.585"), (:price, "0.99"), (:price, "1000.01"),
  (:price, "-96.58"), (:price, "96,58"), (:price, "96.5,8"), (:price, "96.5.8"), (:price, "97."),
  (:price, "1e2"), (:price, "9.658e1"), (:price, "96.58000000000000000000001"),
  (:price, "9000000000000000000"), (:standing, "4400.5"),
]

// Each comes with how it's then written.
pub const accepted_figures: List<(Figure, Text, Text)> = [
  (:celsius, "17.0", "17.0"), (:celsius, "-30", "-30.0"), (:celsius, "−0.6", "-0.6"),
  (:days, "29", "29"), (:days, " 1 ", "1"), (:standing, "0", "0"), (:standing, "100,000", "100000"),
  (:price, "1", "1"), (:price, "1.01", "1.01"), (:price, "999.99", "999.99"),
  (:price, "1000.00", "1000"), (:price, "96.580", "96.58"), (:price, "96.5", "96.50"),
  (:price, "97.0", "97"), (:price, "97.00", "97"), (:price, "1,000", "1000"),
  (:price, "1,000.00", "1000"), (:price, "1000", "1000"),
]

// In the tidy winter, homes use exactly these amounts in January, and in proportion in other
// months. They're all different, so that a test notices if two are swapped.
const tidy_sheltered = 1000

pub table tidy_added(factor: Factor) -> Int {
  :corner      => 200
  :roof        => 300
  :cold_floor  => 250
  :faces_west  => 40
  :faces_east  => 70
  :cold_beside => 80
  :cold_above  => 110
  :cold_below  => 150
}

// 1006 is empty in January alone, and 1502 in December and January. 610 is empty in January too,
// but its meter is stuck at zero. The meter of 1207 doesn't answer in January. Floors 5 to 8 of
// line 3 use 260 kWh too much in January, which is 25%. 410 is empty in March, so that at least
// three homes have had an unheated neighbor on each side.
pub fn tidy_winter() -> Readings {
  var tidy = even_readings(900)
  tidy.set(numbered(1006), :january, empty_home)
  for month in [Month.december, Month.january] { tidy.set(numbered(1502), month, empty_home) }
  tidy.set(numbered(410), :march, empty_home)
  tidy.set(numbered(610), :january, Reading { kwh: 0, is_vacant: true })
  tidy.set(numbered(1207), :january, Reading { kwh: none })
  heat_tidily(edit tidy)
  for number in [503, 603, 703, 803] { tidy.set(numbered(number), :january, Reading { kwh: 1300 }) }
  tidy
}

pub fn heat_tidily(edit records: Readings) {
  for home in tower.homes {
    for month in Month.all {
      if records.status(home, month) is not :heated(_) { continue }
      records.set(home, month, Reading { kwh: tidy_use(records, home, month) })
    }
  }
}

fn tidy_use(tidy: Readings, home: Home, month: Month) -> Kwh {
  exposed = exposure.exposure_of(tidy, home, month)
  in_january = tidy_sheltered + Factor.all.sum(factor => exposed.count(factor) * tidy_added(factor))
  (
    F64(in_january) * tidy.weather(month).degree_days() / usual_weather(:january).degree_days()
  ).round().to_int_clamped(1, 9999)
}

// A winter at the tidy rates, with every mix of trouble around 1110. Above it, 1210 is listed as
// vacant all winter, and its meter never answers. Below it, 1010 is unheated through March, and its
// meter sticks at zero in April. To its left, 1109 is unheated in November and has no reading in
// March. To its right, 1111 has no reading in February. On a diagonal, 1211 is unheated all winter.
pub fn troubled_winter() -> Readings {
  var troubled = even_readings(900)
  for month in Month.all {
    troubled.set(numbered(1210), month, Reading { kwh: none, is_vacant: true })
    for number in [1010, 1211] { troubled.set(numbered(number), month, empty_home) }
  }

  troubled.set(numbered(1010), :april, Reading { kwh: 0, is_vacant: true })
  troubled.set(numbered(1109), :november, empty_home)
  troubled.set(numbered(1109), :march, Reading { kwh: none })
  troubled.set(numbered(1111), :february, Reading { kwh: none })
  heat_tidily(edit troubled)
  troubled
}

// Every home uses the same, and pays ₩641,900 for the winter. But three of the four on the top
// floor are unheated in January, and so pay ₩557,510.
pub fn top_floor_away() -> Readings {
  var records = even_readings(900)
  for number in [2205, 2206, 2207] { records.set(numbered(number), :january, empty_home) }
  records
}

// Only January and February are on record. 503, 603 and 803 use 30% too much in January, when 703
// has no reading, and have none themselves in February.
pub fn run_unread_in_february() -> Readings {
  var records = level_winter([([503, 603, 803], high), ([703], blank)])
  for number in [503, 603, 803] { records.set(numbered(number), :february, blank) }
  only_in([:january, :february], records)
}

// Multiplies a line's readings, to the nearest kWh, wherever its homes aren't listed as vacant.
pub fn with_line_scaled(
  take records: Readings,
  line: Int,
  percent: Int,
  months: [Month] = Month.all,
) -> Readings {
  for home in tower.homes.filter(home => home.line == line) {
    for month in months {
      reading = records.get(home, month)
      if not reading.is_vacant and reading.kwh is some(kwh) {
        records.set(home, month, Reading { kwh: (kwh * percent + 50) / 100 })
      }
    }
  }

  records
}
