import random
import ./helpers {
  empty_home, even_readings, heat_tidily, numbered, tidy_added, tidy_winter, with_weather,
}
import ./readings { Kwh, Reading }

test "it recovers what each factor adds, in spite of faulty homes and failed meters" {
  estimate = Estimate(tidy_winter())
  expect estimate.sheltered(:january) == 1000
  for factor in Factor.all {
    expect estimate.added_by(factor, :january) == tidy_added(factor)
  }
}

test "a factor adds less in a milder month" {
  // April has 180 degree days to January's 663.4.
  expect Estimate(tidy_winter()).added_by(:roof, :april) == 81
}

test "only the readings of heated and metered homes stand behind a rate" {
  estimate = Estimate(tidy_winter())
  expect estimate.readings_with(:roof) == 12 * 7
  expect estimate.readings_with(:cold_above) == 4 and estimate.readings_with(:cold_beside) == 8
  expect estimate.readings_with(:faces_east) == 70 * 7 - 2
}

test "a month in which most meters are stuck at zero doesn't lower the estimate" {
  var records = even_readings(900)
  for home in tower.homes {
    if home.floor > 6 { records.set(home, :march, Reading { kwh: 0 }) }
  }

  expect Estimate(records).sheltered(:march) == 900
}

test "a failed meter stands behind no rate, however it fails" {
  failed = Reading { kwh: each(none, some(0)), is_vacant: each(false, true) }
  var records = tidy_winter()
  for month in Month.all { records.set(numbered(1701), month, failed) }
  estimate = Estimate(records)
  expect estimate.readings_with(:roof) == 11 * 7 and estimate.readings_with(:cold_above) == 4
  expect Factor.all.all(factor => estimate.added_by(factor, :january) == tidy_added(factor))
}

test "a factor that no home has adds nothing" {
  estimate = Estimate(even_readings(900))
  expect estimate.readings_with(:cold_below) == 0 and estimate.added_by(:cold_below, :january) == 0
  expect Estimate(Readings()).sheltered(:january) == 0
}

test "a roof, unlike a cold neighbor, may be estimated to save heat" {
  top_floors = tower.homes.filter(home => home.floor == tower.top_floor(home.line))
  var records = even_readings(1000)
  for home in top_floors {
    for month in Month.all {
      records.set(home, month, Reading {
        kwh: 1000 - (0.2 * records.weather(month).degree_days()).round().to_int_clamped(0, 999),
      })
    }
  }

  expect Estimate(records).added_by(:roof, :january) == -133
}

test "a cold neighbor's rate is unknown once it's 1 kWh below zero" {
  for (kwh, is_known) in [(1001, true), (1000, true), (999, false)] {
    estimate = Estimate(helpers.level_winter([
      ([1002, 1006, 1010], empty_home),
      ([1102, 1106, 1110], Reading { kwh: Kwh(kwh) }),
    ]))
    expect estimate.knows(:cold_below) == is_known
  }
}

test "the rates are found under any weather, and go by each month's own degree days" {
  var records = with_weather(with_weather(tidy_winter(), :april, -2.0, 20), :october, 13.0, 12)
  heat_tidily(edit records)
  estimate = Estimate(records)

  // A roof adds 300 kWh over January's 663.4 degree days. These have 400 and 60.
  expect [Month.january, :april, :october].map(month => Int(estimate.added_by(:roof, month)))
    == [300, 181, 27]
}

test "a month that isn't on record can't make a cold neighbor's rate a saving" {
  // Three homes save 1 kWh in one month of three, which comes to nothing in such mild months.
  mild: List<Month> = [:october, :november, :april]
  var records = helpers.level_winter([([1002, 1006, 1010], empty_home)], months: mild)
  for number in [1102, 1106, 1110] {
    records.set(numbered(number), :november, Reading { kwh: 999 })
  }

  records = with_weather(helpers.only_in(mild, records), :january, -30.0, 31)
  expect Estimate(records).knows(:cold_below)
  records.set(numbered(2205), :january, Reading { kwh: 1000 })
  expect not Estimate(records).knows(:cold_below)
}

// A winter at the tidy rates, with readings from only some wings, some floors and some homes.
fn patchy_winter(seed: Int) -> Readings {
  var rng = random.new(seed), records = Readings()
  wings = rng.sample(tower.Wing.all, rng.between(1, 3))
  floors = rng.sample([1, 2, 3, 9, 10, 16, 17, 20, 22], rng.between(1, 9))
  for home in tower.homes {
    if not wings.has(home.wing()) or not floors.has(home.floor) or rng.chance(0.3) { continue }
    for month in Month.all {
      records.set(home, month, if rng.chance(0.05) { empty_home } else { Reading { kwh: 900 } })
    }
  }

  heat_tidily(edit records)
  records
}

fn homes_that_had(records: Readings, factor: Factor) -> Int {
  tower.homes.count(home => Month.all.any(month => {
    records.status(home, month) is :heated(_)
      and exposure_of(records, home, month).count(factor) > 0
  }))
}

// Two heated homes differ in nothing but this factor, so anyone could work out what it adds.
fn is_plain_to_see(records: Readings, factor: Factor) -> Bool {
  exposures = records.heated_uses(:january).map(((home, _)) => exposure_of(records, home, :january))
  exposures.any(a => {
    exposures.any(b => Factor.all.all(it => (a.count(it) != b.count(it)) == (it == factor)))
  })
}

test "whichever homes have readings, each rate is either right, or unknown and not charged" (
  seed: u16,
) {
  records = patchy_winter(seed)
  estimate = Estimate(records)
  for factor in Factor.all {
    added = estimate.added_by(factor, :january)
    expect estimate.homes_with(factor) == homes_that_had(records, factor)
    if estimate.knows(factor) {
      expect homes_that_had(records, factor) >= 3

      // Readings are whole kWh, and half a kWh in October is worth 3 in January.
      expect (added - tidy_added(factor)).abs() <= 10
    } else {
      expect added == 0
      expect homes_that_had(records, factor) < 3 or not is_plain_to_see(records, factor)
    }
  }
}

test "however the homes beside a few vacancies live, a rate takes three of them and is no saving" (
  seed: u16,
) {
  var rng = random.new(seed), records = even_readings(1000)
  for home in rng.sample(tower.homes, rng.between(1, 5)) {
    months = rng.sample(Month.all, rng.between(1, 7))
    for month in months { records.set(home, month, empty_home) }
    for neighbor in home.neighbors() {
      kwh: Kwh? = if rng.chance(0.2) { none } else { rng.between(600, 1400) }
      for month in months { records.set(neighbor, month, Reading { kwh }) }
    }
  }

  estimate = Estimate(records)
  for factor in Factor.all.filter(it => it.is_neighbor()) {
    expect homes_that_had(records, factor) >= 3 or not estimate.knows(factor)
    expect Month.all.all(month => estimate.added_by(factor, month) >= 0)
  }
}
