test "a meter that's silent or stuck at zero has failed, even in a vacant home" (
  month: Month,
  is_vacant: Bool,
) {
  expect Reading { kwh: none, is_vacant }.status(month) == :failed_meter
  expect Reading { kwh: 0, is_vacant }.status(month) == :failed_meter
}

test "a vacant home is unheated up to the month's frost limit" {
  expect Reading { kwh: 320, is_vacant: true }.status(:january) == :unheated(320)
  expect Reading { kwh: 321, is_vacant: true }.status(:january) == :heated(321)
  expect Reading { kwh: 320, is_vacant: true }.status(:april) == :heated(320)
}

test "each month's frost limit is the one that README.md gives" {
  limits: List<Kwh> = [50, 140, 280, 320, 220, 190, 90]
  for at, month in Month.all {
    limit = limits[at]
    expect Reading { kwh: 1, is_vacant: true }.status(month) == :unheated(1)
    expect Reading { kwh: limit, is_vacant: true }.status(month) == :unheated(limit)
    expect Reading { kwh: limit + 1, is_vacant: true }.status(month) == :heated(limit + 1)
  }
}

test "a low reading in a home that's lived in isn't taken for no heating" {
  expect Reading { kwh: 3 }.status(:january) == :heated(3)
}

test "a home with no record has a failed meter" {
  expect Readings().status(Home { line: 2, floor: 9 }, :march) == :failed_meter
}
