// One home's bill for one month, and its explanation.
import ./estimate { Estimate }
import ./exposure { Exposure, Factor, exposure_of }
import ./figures { Tariff }
import ./readings { Kwh, Readings, Status }
import ./season { Month }
import ./statement { Statement }
import ./stats
import ./tower { Home }

// A bill is rounded down to ten won, as is usual in Korea.
pub fn bill_for(tariff: Tariff, kwh: Kwh) -> Int {
  claim result % 10 == 0 and 0 <= tariff.standing + tariff.price * kwh - result < 10

  (tariff.standing + tariff.price * kwh) / 10 * 10
}

// A home whose meter failed is billed for this: the mean use of the month's heated homes.
pub fn average_use(readings: Readings, month: Month) -> Kwh {
  // It's their mean to the nearest kWh. No other home is in the total, or in the count.
  spec heated = readings.heated_homes(month)
  spec total = heated.sum(home => Int(readings.metered(home, month)))
  claim (result * heated.size - total).abs() * 2 <= heated.size

  uses = readings.heated_uses(month)
  if uses.is_empty() { return 0 }
  stats.divide_rounded(uses.sum(((_, kwh)) => Int(kwh)), uses.size)
}

pub proof fn an_average_goes_by_its_own_month(a: Readings, b: Readings, month: Month) {
  require a.has_same_heat(b, month)
  claim average_use(a, month) == average_use(b, month)

  filter_same(tower.homes, home => a.was_heated(home, month), home => b.was_heated(home, month))
  prove a.heated_uses(month) == b.heated_uses(month)
}

pub fn billed_kwh(status: Status, average: Kwh) -> Kwh {
  match status {
    :heated(kwh) | :unheated(kwh) => kwh
    :failed_meter => average
  }
}

fn added_kwh(estimate: Estimate, exposure: Exposure, month: Month, factor: Factor) -> Int {
  exposure.count(factor) * estimate.added_by(factor, month)
}

fn exposed_kwh(estimate: Estimate, exposure: Exposure, month: Month) -> Int {
  claim result == Factor.all.sum(factor => added_kwh(estimate, exposure, month, factor))

  Factor.all.sum(factor => added_kwh(estimate, exposure, month, factor))
}

// Readings that fit the estimate badly can take it below zero. But a heated home uses at least
// 1 kWh, so this is raised until it's that much, both alone and with the home's exposure.
fn sheltered_kwh(estimate: Estimate, exposure: Exposure, month: Month) -> Int {
  least = max(1, 1 - exposed_kwh(estimate, exposure, month))
  max(estimate.sheltered(month), least)
}

pub fn expected_kwh(estimate: Estimate, exposure: Exposure, month: Month) -> Int {
  claim result >= 1

  sheltered_kwh(estimate, exposure, month) + exposed_kwh(estimate, exposure, month)
}

fn expected_heat(
  estimate: Estimate,
  exposure: Exposure,
  month: Month,
  tariff: Tariff,
) -> Statement {
  claim result.billed == tariff.price * expected_kwh(estimate, exposure, month)
  claim result.amount(:sheltered) > 0
  claim result.amount(:unexplained) == 0 and result.amount(:rounding) == 0
  claim result.amount(:frost_guard) == 0 and result.amount(:assumed) == 0
  claim result.amount(:standing_charge) == 0
  claim every factor: Factor {
    result.amount(:exposed(factor)) == tariff.price * added_kwh(estimate, exposure, month, factor)
  }

  sheltered = sheltered_kwh(estimate, exposure, month)
  var heat = Statement()
  heat.add(:sheltered, tariff.price * sheltered)
  for at, factor in Factor.all {
    invariant heat.billed
      == tariff.price
        * (sheltered + Factor.all[..at].sum(done => added_kwh(estimate, exposure, month, done)))
    invariant every other: Factor {
      won = tariff.price * added_kwh(estimate, exposure, month, other)
      heat.amount(:exposed(other)) == if Int(other) < at { won } else { 0 }
    }

    heat.add(:exposed(factor), tariff.price * added_kwh(estimate, exposure, month, factor))
  }

  prove heat.billed == tariff.price * (sheltered + exposed_kwh(estimate, exposure, month))
  heat
}

// Each line is priced by itself, and none is just whatever's left over.
pub fn explain(
  status: Status,
  exposure: Exposure,
  month: Month,
  estimate: Estimate,
  average: Kwh,
  tariff: Tariff,
) -> Statement {
  claim result.billed == bill_for(tariff, billed_kwh(status, average))
  claim -10 < result.amount(:rounding) <= 0
  claim result.amount(:standing_charge) == tariff.standing

  // However odd the estimate is, nobody is told that heat should have cost less than nothing.
  claim result.amount(:sheltered) >= 0 and result.expected() >= tariff.standing

  spec need = if status is :unheated(kwh) {
    Int(kwh)
  } else {
    expected_kwh(estimate, exposure, month)
  }

  claim result.expected() == tariff.standing + tariff.price * need

  claim every factor: Factor {
    exposure.count(factor) > 0 or result.amount(:exposed(factor)) == 0
  }

  claim every factor: Factor {
    added = exposure.count(factor) * estimate.added_by(factor, month)
    result.amount(:exposed(factor)) == if status is :unheated(_) { 0 } else { tariff.price * added }
  }

  // Nobody is told of an excess that no meter measured, or that their failed meter means no
  // heating.
  claim status is :heated(_) or result.amount(:unexplained) == 0
  claim result.amount(:frost_guard) == if status is :unheated(kwh) { tariff.price * kwh } else { 0 }
  claim status is :failed_meter or result.amount(:assumed) == 0

  kwh = billed_kwh(status, average)
  var statement = Statement()
  if status is :unheated(_) {
    statement.add(:frost_guard, tariff.price * kwh)
  } else {
    statement = expected_heat(estimate, exposure, month, tariff)
    beyond_expected = tariff.price * (kwh - expected_kwh(estimate, exposure, month))
    statement.add(if status is :heated(_) { :unexplained } else { :assumed }, beyond_expected)
  }

  statement.add(:standing_charge, tariff.standing)
  statement.add(:rounding, -((tariff.standing + tariff.price * kwh) % 10))
  statement
}

// Whatever the estimate, leaving more homes unheated never lowers a home's expected bill.
pub proof fn an_unheated_neighbor_lowers_no_bill(
  estimate: Estimate,
  warmer: Readings,
  colder: Readings,
  home: Home,
  month: Month,
  status: Status,
  average: Kwh,
  tariff: Tariff,
) {
  require every other: Home {
    if warmer.stood_unheated(other, month) { colder.stood_unheated(other, month) }
  }

  claim explain(status, exposure_of(colder, home, month), month, estimate, average, tariff)
      .expected()
    >= explain(status, exposure_of(warmer, home, month), month, estimate, average, tariff)
      .expected()

  (cold, warm) = (exposure_of(colder, home, month), exposure_of(warmer, home, month))
  prove every factor: Factor {
    added_kwh(estimate, cold, month, factor) >= added_kwh(estimate, warm, month, factor)
  }

  sum_le(
    Factor.all,
    factor => added_kwh(estimate, warm, month, factor),
    factor => added_kwh(estimate, cold, month, factor),
  )
  prove exposed_kwh(estimate, cold, month) >= exposed_kwh(estimate, warm, month)
  prove expected_kwh(estimate, cold, month) >= expected_kwh(estimate, warm, month)
}
