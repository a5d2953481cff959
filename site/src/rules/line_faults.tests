import ./estimate { Estimate }
import ./helpers { corner_january, empty_home, numbered, with_line_scaled }
import ./readings { Reading, Readings }

fn corner_kwh(records: Readings) -> Int { Estimate(records).added_by(:corner, :january) }

test "a thrifty end line doesn't make the other one faulty" {
  expect corner_kwh(with_line_scaled(corner_january(_ => true), each(1, 12), 80)) == 200
}

test "if only the end lines have a corner wall, the one that uses more is the faulty one" {
  records = corner_january(home => home.line is 1 | 12)
  expect corner_kwh(with_line_scaled(records, each(1, 12), 125)) == 200
}

test "it takes three other corner homes to show that an end line is faulty" {
  for (top, kwh) in [(19, 500), (20, 200)] {
    records = corner_january(home => home.line == 1 or (home.line == 3 and home.floor <= top))
    expect corner_kwh(with_line_scaled(records, 1, 125)) == kwh
  }
}

test "if both end lines are faulty alike, that's put down to the corner wall" {
  records = with_line_scaled(corner_january(_ => true), 1, 125)
  expect corner_kwh(with_line_scaled(records, 12, 125)) == 500
}

test "a faulty line's homes still show what a cold neighbor adds" {
  var records = with_line_scaled(corner_january(_ => true), 1, 125)
  for number in [301, 701, 1101] {
    records.set(numbered(number), :january, empty_home)
    records.set(numbered(number + 100), :january, Reading { kwh: 1650 })
  }

  expect corner_kwh(records) == 200 and Estimate(records).added_by(:cold_below, :january) == 150
}
