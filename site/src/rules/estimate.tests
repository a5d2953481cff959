import ./helpers { even_readings, numbered, tidy_added, tidy_winter }
import ./readings { Reading }

test "it recovers what each factor adds, in spite of faulty homes and failed meters" {
  estimate = Estimate(tidy_winter())
  expect estimate.sheltered(:january) == 1000
  for factor in Factor.all {
    expect estimate.added_by(factor, :january) == tidy_added(factor)
  }
}

test "a factor adds less in a milder month" {
  // April has 180 degree days to January's 663.4.
  expect Estimate(tidy_winter()).added_by(:roof, :april) == 81
}

test "only heated and metered homes are examples" {
  estimate = Estimate(tidy_winter())
  expect estimate.examples_of(:roof) == 12 * 7
  expect estimate.examples_of(:cold_above) == 3 and estimate.examples_of(:cold_beside) == 6
  expect estimate.examples_of(:faces_east) == 70 * 7 - 1
}

test "a month in which most meters are stuck at zero doesn't lower the estimate" {
  var records = even_readings(900)
  for home in tower.homes {
    if home.floor > 6 { records.set(home, :march, Reading { kwh: 0 }) }
  }

  expect Estimate(records).sheltered(:march) == 900
}

test "a failed meter isn't an example of anything, however it fails" {
  failed = Reading { kwh: each(none, some(0)), is_vacant: each(false, true) }
  var records = tidy_winter()
  for month in Month.all { records.set(numbered(1701), month, failed) }
  estimate = Estimate(records)
  expect estimate.examples_of(:roof) == 11 * 7 and estimate.examples_of(:cold_above) == 3
  expect Factor.all.all(factor => estimate.added_by(factor, :january) == tidy_added(factor))
}

test "a factor that no home has adds nothing" {
  estimate = Estimate(even_readings(900))
  expect estimate.examples_of(:cold_below) == 0 and estimate.added_by(:cold_below, :january) == 0
  expect Estimate(Readings()).sheltered(:january) == 0
}
