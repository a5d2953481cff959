import random
import ./estimate { Estimate }
import ./exposure { exposure_of }
import ./figures { Celsius, Tenths }
import ./helpers { even_readings, numbered, with_weather }
import ./made_up
import ./readings { Reading, Readings }
import ./tower

type Mildness = idle | only_exposed_homes_heat | overheated | underheated

// Adds a month whose use has little to do with its weather, which is from 13.0° up.
fn add_mild_month(edit records: Readings, month: Month, mildness: Mildness, seed: Int) {
  var rng = random.new(seed)
  usual = made_up.winter(seed).readings
  (coldest, most_days) = if mildness == :overheated { (160, 10) } else { (130, 30) }
  celsius = Celsius(Tenths.units(rng.between(coldest, 170)))
  records = with_weather(records, month, celsius, rng.between(1, most_days))
  spread = rng.between(0, 20)
  for home in tower.homes {
    trickle = 5 + rng.between(0, spread)
    kwh = match mildness {
      :idle => trickle
      :only_exposed_homes_heat => trickle + 100 * exposure_of(usual, home, month).count(:corner)
      :overheated => usual.get(home, :october).kwh else 0
      :underheated => (usual.get(home, :october).kwh else 0) / 5
    }

    records.set(home, month, Reading { kwh })
  }
}

test "however mild months were heated, January's rates are about what they'd be without them" {
  (seed, mildness) = (each(1..=10), each(Mildness.all))
  january = helpers.only_in([:january], made_up.winter(seed).readings)
  alone = Estimate(january)
  var records = january
  for month in [Month.october, :november, :april] {
    add_mild_month(edit records, month, mildness, seed * 10 + Int(month))
    estimate = Estimate(records)
    expect (estimate.sheltered(:january) - alone.sheltered(:january)).abs() <= 15
    for factor in Factor.all {
      expect (estimate.added_by(factor, :january) - alone.added_by(factor, :january)).abs() <= 15
    }
  }
}

test "an exposure that homes had only in the mildest of months still has its rate" {
  var records = with_weather(even_readings(1000), :october, 17.0, 10)
  for home in tower.homes { records.set(home, :october, Reading { kwh: 15 }) }
  for number in [1002, 1006, 1010] {
    records.set(numbered(number), :october, Reading { kwh: 1, is_vacant: true })
    records.set(numbered(number + 100), :october, Reading { kwh: 18 })
  }

  expect Estimate(records).added_by(:cold_below, :october) == 3
}
