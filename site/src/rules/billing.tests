import ./exposure { exposure_of }
import ./figures { Price, usual_tariff }
import ./helpers { empty_home, even_readings, numbered, tidy_added, tidy_winter }
import ./readings { Reading }
import ./statement { Cause }

fn january_items(number: Int, status: Status, price: Price = 97) -> List<(Cause, Int)> {
  tidy = tidy_winter()
  estimate = Estimate(tidy)
  need = Need { estimate, exposure: exposure_of(tidy, numbered(number), :january), month: :january }
  tariff = Tariff { ..usual_tariff, price }
  items = explain(status, need, 1111, tariff).items()
  items.map(item => (item.cause, item.won))
}

expect bill_for(usual_tariff, 0) == 4400 and bill_for(usual_tariff, 1001) == 101_490
expect bill_for(Tariff { standing: 5000, price: 112 }, 1301) == 150_710

// These are ₩124,800 exactly, and ₩5,519.96.
expect bill_for(Tariff { standing: 4400, price: 96.32 }, 1250) == 124_800
expect bill_for(Tariff { standing: 4400, price: 93.33 }, 12) == 5510

test "a heated home's bill is its exposure, and then what that doesn't explain" {
  expect january_items(1701, :heated(1601)) == [
    (:standing_charge, 4400),
    (:sheltered, 97_000),
    (:exposed(:corner), 19_400),
    (:exposed(:roof), 29_100),
    (:exposed(:faces_west), 3880),
    (:unexplained, 5917),
    (:rounding, -7),
  ]
}

test "an unheated home pays only for its frost guard" {
  expect january_items(1006, :unheated(30)) == [(:standing_charge, 4400), (:frost_guard, 2910)]
}

test "a home with a failed meter pays the average, and has no unexplained excess" {
  expect january_items(1207, :failed_meter)
    == [(:standing_charge, 4400), (:sheltered, 97_000), (:assumed, 10_767), (:rounding, -7)]
}

test "each line for heat is rounded to the nearest won, and a half goes away from zero" {
  expect january_items(1701, :heated(1565), price: 96.58) == [
    (:standing_charge, 4400),
    (:sheltered, 96_580),
    (:exposed(:corner), 19_316),
    (:exposed(:roof), 28_974),
    (:exposed(:faces_west), 3863),
    (:unexplained, 2415),
    (:rounding, -8),
  ]
  expect january_items(1701, :heated(1515), price: 96.58).has((:unexplained, -2415))
  expect january_items(1207, :failed_meter, price: 96.58).has((:assumed, 10_720))
}

test "fractions of a won have a line if the others wouldn't round down to the bill" {
  // 12 kWh is ₩1,119.96, so the lines come to ₩5,520, and the bill is ₩5,510.
  expect january_items(1006, :unheated(12), price: 93.33)
    == [(:standing_charge, 4400), (:frost_guard, 1120), (:fractions, -1), (:rounding, -9)]

  // Three lines lose ₩0.20, ₩0.40 and ₩0.40, and so come to ₩1 less than the bill of ₩149,270.
  expect january_items(1503, :heated(1500), price: 96.58)[2..] == [
    (:exposed(:faces_west), 3863),
    (:exposed(:cold_beside), 7726),
    (:unexplained, 36_700),
    (:fractions, 1),
  ]
}

test "the average leaves out unheated homes and failed meters" {
  var records = even_readings(900)
  records.set(numbered(101), :march, empty_home)
  records.set(numbered(102), :march, Reading { kwh: 0 })
  records.set(numbered(103), :march, Reading { kwh: 900 + 226 * 3 })
  expect average_use(records, :march) == 903 and average_use(Readings(), :march) == 0
}

// Exposed homes use less than sheltered ones here, and October is hardly heated. So a home with a
// corner, a roof or a west face is expected to use just 1 kWh then.
fn upside_down_estimate() -> Estimate {
  var records = tidy_winter()
  for home in tower.homes {
    for month in Month.all {
      :heated(kwh) = records.status(home, month) else continue
      exposed = exposure_of(records, home, month)
      tidy_kwh = [Factor.corner, :roof, :faces_west].sum(it => exposed.count(it) * tidy_added(it))
      share = F64(tidy_kwh) * records.weather(month).degree_days() / 663.4
      used = if month == :october { 1 } else { kwh - (2.0 * share).round().to_int_clamped() }
      records.set(home, month, Reading { kwh: Kwh(used) })
    }
  }

  Estimate(records)
}

test "a sheltered home's heat is raised just when rounding would let a cold neighbor save a won" {
  (estimate, tariff) = (upside_down_estimate(), Tariff { standing: 4400, price: 96.58 })
  corner = Exposure { wing: :west, left: :corner, right: none, above: none, below: none }

  // These have 39, 21 and 15 kWh for a sheltered home. The second is ₩2,028.18, but at ₩2,028 its
  // expected bill would be ₩4,496.
  for (exposed, sheltered) in [
    (corner, 3767),
    (Exposure { ..corner, above: :cold_above }, 2029),
    (Exposure { ..corner, below: :cold_below }, 1449),
  ] {
    statement =
      explain(:heated(1), Need { estimate, exposure: exposed, month: :october }, 1, tariff)
    expect statement.expected() == 4497 and statement.amount(:sheltered) == sheltered
    expect statement.billed == 4490
  }
}
