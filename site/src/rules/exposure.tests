import ./helpers { empty_home, even_readings, numbered, tidy_winter }
import ./readings { Reading }

fn factors_of(records: Readings, number: Int, month: Month = :january) -> List<Factor> {
  exposure = exposure_of(records, numbered(number), month)
  Factor.all.flat_map(factor => List.filled(exposure.count(factor), factor))
}

fn chilled_homes(records: Readings, month: Month) -> List<Int> {
  chilled = tower.homes.filter(home => exposure_of(records, home, month).unheated_neighbors() > 0)
  chilled.map(home => home.number())
}

test "corners, roofs, cold floors and wings are counted" {
  records = even_readings(900)
  expect factors_of(records, 1006) == []
  expect factors_of(records, 1005) == []
  expect factors_of(records, 1701) == [:corner, :roof, :faces_west]
  expect factors_of(records, 112) == [:corner, :cold_floor, :faces_east]
  expect factors_of(records, 205) == [:corner]
  expect factors_of(records, 307) == [:cold_floor]
  expect exposure_of(records, numbered(1810), :march).outside_walls() == 3
}

test "a vacancy chills the homes that touch it, in its own month alone" {
  var records = even_readings(900)
  records.set(numbered(1005), :january, empty_home)
  expect chilled_homes(records, :january) == [905, 1105, 1006]
  expect chilled_homes(records, :december) == [] and chilled_homes(records, :february) == []
  expect factors_of(records, 905) == [:cold_above]
  expect factors_of(records, 1105) == [:cold_below]
  expect factors_of(records, 1006) == [:cold_beside]
}

test "a home between two empty ones counts both" {
  var records = even_readings(900)
  for number in [1005, 1007] { records.set(numbered(number), :january, empty_home) }
  expect factors_of(records, 1006) == [:cold_beside, :cold_beside]
}

test "a vacant home chills nobody if its meter failed or its heat was left on" {
  var records = even_readings(900)
  records.set(numbered(1006), :january, Reading { kwh: 0, is_vacant: true })
  records.set(numbered(1002), :january, Reading { kwh: none, is_vacant: true })
  records.set(numbered(1010), :january, Reading { kwh: 800, is_vacant: true })
  expect chilled_homes(records, :january) == []
}

test "a home whose family went away and left the heating on chills nobody, in any month" {
  month = each(Month.all)
  var records = tidy_winter()
  home = numbered(1110)
  records.set(home, month, Reading { ..records.get(home, month), is_vacant: true })
  expect chilled_homes(records, month) == chilled_homes(tidy_winter(), month)
}

test "homes are alike whichever way they face, and whichever side the corner is on" {
  records = even_readings(900)
  [west, east, roof] = [901, 912, 1612].map(n => exposure_of(records, numbered(n), :march))
    else panic("there are three")
  expect west.is_like(east) and not east.is_like(roof)
}
