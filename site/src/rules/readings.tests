test "a meter that's silent or stuck at zero has failed, even in a vacant home" (
  month: Month,
  is_vacant: Bool,
) {
  expect Reading { kwh: none, is_vacant }.status(month) == :failed_meter
  expect Reading { kwh: 0, is_vacant }.status(month) == :failed_meter
}

test "a vacant home is unheated up to the month's frost limit" {
  expect Reading { kwh: 320, is_vacant: true }.status(:january) == :unheated(320)
  expect Reading { kwh: 321, is_vacant: true }.status(:january) == :heated(321)
  expect Reading { kwh: 320, is_vacant: true }.status(:april) == :heated(320)
}

test "a low reading in a home that's lived in isn't taken for no heating" {
  expect Reading { kwh: 3 }.status(:january) == :heated(3)
}

test "a home with no record has a failed meter" {
  expect Readings().status(Home { line: 2, floor: 9 }, :march) == :failed_meter
}
