import ./exposure { exposure_of }
import ./figures { usual_tariff }
import ./helpers { empty_home, even_readings, numbered, tidy_winter }
import ./readings { Reading }
import ./statement { Cause }

fn january_items(number: Int, status: Status) -> List<(Cause, Int)> {
  tidy = tidy_winter()
  exposed = exposure_of(tidy, numbered(number), :january)
  items = explain(status, exposed, :january, Estimate(tidy), 1111, usual_tariff).items()
  items.map(item => (item.cause, item.won))
}

expect bill_for(usual_tariff, 0) == 4400 and bill_for(usual_tariff, 1001) == 101_490
expect bill_for(Tariff { standing: 5000, price: 112 }, 1301) == 150_710

test "a heated home's bill is its exposure, and then what that doesn't explain" {
  expect january_items(1701, :heated(1601)) == [
    (:standing_charge, 4400),
    (:sheltered, 97_000),
    (:exposed(:corner), 19_400),
    (:exposed(:roof), 29_100),
    (:exposed(:faces_west), 3880),
    (:unexplained, 5917),
    (:rounding, -7),
  ]
}

test "an unheated home pays only for its frost guard" {
  expect january_items(1006, :unheated(30)) == [(:standing_charge, 4400), (:frost_guard, 2910)]
}

test "a home with a failed meter pays the average, and has no unexplained excess" {
  expect january_items(1207, :failed_meter)
    == [(:standing_charge, 4400), (:sheltered, 97_000), (:assumed, 10_767), (:rounding, -7)]
}

test "the average leaves out unheated homes and failed meters" {
  var records = even_readings(900)
  records.set(numbered(101), :march, empty_home)
  records.set(numbered(102), :march, Reading { kwh: 0 })
  records.set(numbered(103), :march, Reading { kwh: 900 + 226 * 3 })
  expect average_use(records, :march) == 903 and average_use(Readings(), :march) == 0
}
