// A slow, plain version of the rules, written from README.md. It goes by homes' numbers and the raw
// records, and borrows only the fitted rates. Don't have it call the code that it checks.
import random { Rng }
import ./exposure { Factor }
import ./figures { Figures, Hundredths, Tariff, Tenths, Weather }
import ./helpers { numbered }
import ./peers
import ./readings_file
import ./readings { Reading, Readings }
import ./season { Month, Period }
import ./statement { Cause }
import ./survey { Survey }

const top_floors = [17, 17, 20, 20, 22, 22, 22, 22, 19, 19, 16, 16]
const frost_limits = [50, 140, 280, 320, 220, 190, 90]
const usual_degree_day_tenths = [1054, 2940, 5766, 6634, 4536, 3906, 1800]

fn frost_limit(records: Readings, month: Month) -> Int {
  weather = records.weather(month)
  tenths = (180 - weather.celsius.units) * weather.days
  frost_limits[Int(month)] * tenths / usual_degree_day_tenths[Int(month)]
}

fn exists(number: Int) -> Bool {
  (floor, line) = (number / 100, number % 100)
  1 <= line <= 12 and (if line is 6 | 7 { 3 } else { 1 }) <= floor <= top_floors[line - 1]
}

const numbers: List<Int> = List.filled_by(2300, number => number).filter(exists)

// The number of the place on each side that isn't a stairwell, and what it's called if it's open
// air, if the home there is cold, and if this home is cold to that one.
data Place { number: Int, if_open: Factor, if_cold: Factor, from_there: Factor }

fn places_around(number: Int) -> List<Place> {
  var places: List<Place> = [
    Place { number: number + 100, if_open: :roof, if_cold: :cold_above, from_there: :cold_below },
    Place {
      number: number - 100,
      if_open: :cold_floor,
      if_cold: :cold_below,
      from_there: :cold_above,
    },
  ]
  for next in [number - 1, number + 1] {
    if min(number, next) % 100 is 4 | 8 { continue }
    places.push(Place {
      number: next,
      if_open: :corner,
      if_cold: :cold_beside,
      from_there: :cold_beside,
    })
  }

  places
}

data Model { survey: Survey, month: Month }

fn Model.kwh(self, number: Int) -> Int { @survey.readings.get(numbered(number), @month).kwh else 0 }

fn Model.is_cold(self, number: Int) -> Bool {
  exists(number)
    and @survey.readings.get(numbered(number), @month).is_vacant
    and 1 <= @kwh(number) <= frost_limit(@survey.readings, @month)
}

fn Model.is_warm(self, number: Int) -> Bool {
  exists(number) and @kwh(number) > 0 and not @is_cold(number)
}

fn Model.standing(self) -> Int { @survey.readings.tariff(@month).standing }

fn Model.hundredths(self, kwh: Int) -> Int { @survey.readings.tariff(@month).price.units * kwh }

fn Model.won(self, kwh: Int) -> Int {
  if kwh < 0 { return -@won(-kwh) }
  @hundredths(kwh) / 100 + Int(@hundredths(kwh) % 100 >= 50)
}

fn Model.added(self, factor: Factor) -> Int { @survey.estimate.added_by(factor, @month) }

fn Model.cost_of(self, factor: Factor) -> Int { @won(@added(factor)) }

// A heated home is expected to use at least 1 kWh, both alone and with its exposure.
fn Model.sheltered(self, factors: [Factor]) -> Int {
  max(@survey.estimate.sheltered(@month), 1 - min(factors.sum(factor => @added(factor)), 0))
}

fn Model.expected_lines(self, factors: [Factor]) -> List<(Cause, Int)> {
  var lines: List<(Cause, Int)> = [(:sheltered, @won(@sheltered(factors)))]
  for factor in Set.of(factors) {
    lines.push((:exposed(factor), @won(factors.count(it => it == factor) * @added(factor))))
  }

  lines
}

fn total(lines: [(Cause, Int)]) -> Int { lines.sum(((_, won)) => won) }

// The expected heat costs no less than nothing, and no less than with any cold neighbor heated.
fn Model.least_expected(self, factors: [Factor]) -> Int {
  var least = max(total(@expected_lines(factors)), 0)
  for at, factor in factors {
    if factor is :cold_beside | :cold_above | :cold_below {
      least = max(least, @least_expected(factors[..at] + factors[at + 1..]))
    }
  }

  least
}

fn Model.lines(self, number: Int) -> List<(Cause, Int)> {
  var lines: List<(Cause, Int)> = [(:standing_charge, @standing())]
  var kwh = @kwh(number)
  if kwh == 0 {
    warm = numbers.filter(other => @is_warm(other))
    kwh = (2 * warm.sum(other => @kwh(other)) + warm.size) / (2 * warm.size)
  }

  if @is_cold(number) {
    lines.push((:frost_guard, @won(kwh)))
  } else {
    var factors = List<Factor>()
    if number % 100 <= 4 { factors.push(:faces_west) }
    if number % 100 >= 9 { factors.push(:faces_east) }
    for place in places_around(number) {
      if not exists(place.number) { factors.push(place.if_open) }
      if @is_cold(place.number) { factors.push(place.if_cold) }
    }

    lines.append(@expected_lines(factors))
    lines.push((:sheltered, @least_expected(factors) - total(@expected_lines(factors))))
    rest = @won(kwh - @sheltered(factors) - factors.sum(factor => @added(factor)))
    lines.push((if @is_warm(number) { :unexplained } else { :assumed }, rest))
  }

  // The lines are moved a won at a time, until they round down to the true bill.
  bill = (100 * @standing() + @hundredths(kwh)) / 1000 * 10
  while total(lines) < bill { lines.push((:fractions, 1)) }
  while total(lines) >= bill + 10 { lines.push((:fractions, -1)) }
  lines.push((:rounding, -(total(lines) % 10)))
  lines
}

fn Model.warm_places(self, number: Int) -> List<Place> {
  places_around(number).filter(place => @is_warm(place.number))
}

fn Model.saved(self, number: Int) -> Int {
  if not @is_warm(number) { return 0 }
  @warm_places(number).sum(place => @cost_of(place.if_cold))
}

fn Model.blamed(self, number: Int) -> Int {
  if not @is_cold(number) { return 0 }
  @warm_places(number).sum(place => @cost_of(place.from_there))
}

fn some_figures(edit rng: Rng, month: Month) -> Figures {
  // Prices are whole, or any at all, or so low that a fraction of a won counts for much.
  hundredths = match rng.below(3) {
    0 => 100 * rng.between(1, 1000)
    1 => rng.between(100, 100_000)
    else => rng.between(100, 200)
  }

  Figures {
    weather: Weather {
      celsius: Tenths.units(rng.between(-300, 170)),
      days: rng.between(1, month.most_days),
    },
    tariff: Tariff { standing: rng.between(0, 100_000), price: Hundredths.units(hundredths) },
  }
}

// Trouble is far thicker here than in a made-up winter, so that its kinds meet in every way. Any
// month but these has only blanks and zeros.
fn rough_winter(seed: Int, months: [Month]) -> Readings {
  var rng = random.new(seed), records = Readings()
  for month in months {
    if rng.chance(0.7) { records.set_figures(month, some_figures(edit rng, month)) }
  }

  for number in numbers {
    for month in Month.all {
      kwh: Int? = match rng.below(if months.has(month) { 8 } else { 2 }) {
        0 => none
        1 => 0
        2 | 3 => max(frost_limit(records, month) + rng.between(-1, 1), 0)
        else => rng.between(1, 2000)
      }

      reading = Reading { kwh: kwh.map(used => readings.Kwh(used)), is_vacant: rng.chance(0.5) }
      records.set(numbered(number), month, reading)
    }
  }

  records
}

test "every home's explanation agrees with a plain model, in a month and over the winter" (
  seed: u16,
  month: Month,
  missing: Set<Month>,
) {
  set_time_limit(120s)
  on_record = Month.all.filter(it => it == month or not missing.has(it))
  survey = Survey(rough_winter(seed, on_record))
  for (period, months) in [(Period.month(month), [month][..]), (Period.winter, on_record[..])] {
    models = months.map(one => Model { survey, month: one })
    reports = survey.reports(period)
    expect reports.map(report => report.home.number()).sorted() == numbers
    for report in reports {
      (home, number) = (report.home, report.home.number())
      var lines = Map<Cause, Int>()
      for (cause, won) in models.flat_map(model => model.lines(number)) {
        lines.get_or_insert(cause, 0) += won
      }

      lines.retain((_, won) => won != 0)
      expect Map.of(report.statement.items(), item => (item.cause, item.won)) == lines
      expect peers.saved_by_neighbors(survey, home, months) == models.sum(it => it.saved(number))
      expect peers.cost_to_neighbors(survey, home, months) == models.sum(it => it.blamed(number))
    }
  }
}

test "a saved file leaves out the months that aren't on record, and opens to the same reports" (
  seed: u16,
  month: Month,
  missing: Set<Month>,
) {
  set_time_limit(120s)
  on_record = Month.all.filter(it => it == month or not missing.has(it))
  var records = rough_winter(seed, on_record), rng = random.new(seed)
  for other in Month.all.filter(it => not on_record.has(it)) {
    records.set_figures(other, some_figures(edit rng, other))
  }

  (before, after) = (Survey(records), Survey(readings_file.read(readings_file.write(records))))
  for period in [Period.month(month), Period.winter] {
    expect after.reports(period) == before.reports(period)
  }
}
