test "a meter that's silent or stuck at zero has failed, even in a vacant home" (
  month: Month,
  weather: Weather,
  is_vacant: Bool,
) {
  expect Reading { kwh: none, is_vacant }.status(month, weather) == :failed_meter
  expect Reading { kwh: 0, is_vacant }.status(month, weather) == :failed_meter
}

test "a vacant home is unheated up to the month's frost limit" {
  expect Reading { kwh: 320, is_vacant: true }.status(:january, usual_weather(:january))
    == :unheated(320)
  expect Reading { kwh: 321, is_vacant: true }.status(:january, usual_weather(:january))
    == :heated(321)
  expect Reading { kwh: 320, is_vacant: true }.status(:april, usual_weather(:april)) == :heated(320)
}

test "each month's frost limit is the one that README.md gives" {
  limits: List<Kwh> = [50, 140, 280, 320, 220, 190, 90]
  for at, month in Month.all {
    limit = limits[at]
    expect Reading { kwh: 1, is_vacant: true }.status(month, usual_weather(month)) == :unheated(1)
    expect Reading { kwh: limit, is_vacant: true }.status(month, usual_weather(month))
      == :unheated(limit)
    expect Reading { kwh: limit + 1, is_vacant: true }.status(month, usual_weather(month))
      == :heated(limit + 1)
  }
}

test "a low reading in a home that's lived in isn't taken for no heating" {
  expect Reading { kwh: 3 }.status(:january, usual_weather(:january)) == :heated(3)
}

test "a home with no record has a failed meter" {
  expect Readings().status(Home { line: 2, floor: 9 }, :march) == :failed_meter
}

test "the frost limit follows the month's degree days, and is rounded down" {
  expect frost_limit(:january, Weather { celsius: -2.0, days: 30 }) == 289
  expect frost_limit(:january, Weather { celsius: 17.0, days: 1 }) == 0
  expect frost_limit(:october, Weather { celsius: -30.0, days: 31 }) == 705

  // These are just half of the usual degree days, so nothing is lost to rounding.
  expect frost_limit(:october, Weather { celsius: 16.3, days: 31 }) == 25
  expect frost_limit(:november, Weather { celsius: 8.2, days: 15 }) == 70
}
