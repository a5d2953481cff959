// One home's bill for one month, and its explanation.
import ./estimate { Estimate }
import ./exposure { Exposure, Factor, exposure_of }
import ./figures { Tariff }
import ./readings { Kwh, Readings, Status }
import ./season { Month }
import ./statement { Statement }
import ./stats
import ./tower { Home }

// A bill is rounded down to ten won, as is usual in Korea.
pub fn bill_for(tariff: Tariff, kwh: Kwh) -> Int {
  // This is in hundredths of a won, so that no fraction is lost or gained before it's rounded down.
  spec exact = 100 * tariff.standing + tariff.price.units * kwh
  claim result % 10 == 0 and 100 * result <= exact < 100 * (result + 10)

  (tariff.standing + tariff.price.units * kwh / 100) / 10 * 10
}

// A home whose meter failed is billed for this: the mean use of the month's heated homes.
pub fn average_use(readings: Readings, month: Month) -> Kwh {
  // It's their mean to the nearest kWh. No other home is in the total, or in the count.
  spec heated = readings.heated_homes(month)
  spec total = heated.sum(home => Int(readings.metered(home, month)))
  claim (result * heated.size - total).abs() * 2 <= heated.size

  uses = readings.heated_uses(month)
  if uses.is_empty() { return 0 }
  stats.divide_rounded(uses.sum(((_, kwh)) => Int(kwh)), uses.size)
}

pub proof fn an_average_goes_by_its_own_month(a: Readings, b: Readings, month: Month) {
  require a.has_same_heat(b, month)
  claim average_use(a, month) == average_use(b, month)

  filter_same(tower.homes, home => a.was_heated(home, month), home => b.was_heated(home, month))
  prove a.heated_uses(month) == b.heated_uses(month)
}

pub fn billed_kwh(status: Status, average: Kwh) -> Kwh {
  match status {
    :heated(kwh) | :unheated(kwh) => kwh
    :failed_meter => average
  }
}

fn added_kwh(estimate: Estimate, exposure: Exposure, month: Month, factor: Factor) -> Int {
  exposure.count(factor) * estimate.added_by(factor, month)
}

fn exposed_kwh(estimate: Estimate, exposure: Exposure, month: Month) -> Int {
  claim result == Factor.all.sum(factor => added_kwh(estimate, exposure, month, factor))

  Factor.all.sum(factor => added_kwh(estimate, exposure, month, factor))
}

// Readings that fit the estimate badly can take it below zero. But a heated home uses at least
// 1 kWh, so this is raised until it's that much, both alone and with the home's exposure.
fn sheltered_kwh(estimate: Estimate, exposure: Exposure, month: Month) -> Int {
  least = max(1, 1 - exposed_kwh(estimate, exposure, month))
  max(estimate.sheltered(month), least)
}

pub fn expected_kwh(estimate: Estimate, exposure: Exposure, month: Month) -> Int {
  claim result >= 1

  sheltered_kwh(estimate, exposure, month) + exposed_kwh(estimate, exposure, month)
}

// What the lines of a home's expected heat come to, if each is rounded to the nearest won.
fn rounded_won(estimate: Estimate, exposure: Exposure, month: Month, tariff: Tariff) -> Int {
  tariff.cost_of(sheltered_kwh(estimate, exposure, month))
    + Factor.all.sum(factor => tariff.cost_of(added_kwh(estimate, exposure, month, factor)))
}

// If a home is expected to use next to nothing, an unheated neighbor only moves kWh from one line
// to another, and rounding those can lose a won. But that neighbor mustn't lower the expected bill,
// and heat mustn't cost less than nothing. So this is more than `rounded_won` in just those cases.
fn expected_won(estimate: Estimate, exposure: Exposure, month: Month, tariff: Tariff) -> Int {
  claim result >= 0
  claim every warmer: Exposure {
    if warmer.is_as_warm_as(exposure) { result >= rounded_won(estimate, warmer, month, tariff) }
  }

  claim result == 0 or any warmer: Exposure {
    warmer.is_as_warm_as(exposure) and result == rounded_won(estimate, warmer, month, tariff)
  }

  var won = 0
  for warmer in exposure.with_neighbors_heated() {
    won = max(won, rounded_won(estimate, warmer, month, tariff))
  }

  won
}

fn expected_heat(
  estimate: Estimate,
  exposure: Exposure,
  month: Month,
  tariff: Tariff,
) -> Statement {
  claim result.billed == expected_won(estimate, exposure, month, tariff)
  claim result.amount(:sheltered) > 0
  claim result.amount(:unexplained) == 0 and result.amount(:rounding) == 0
  claim result.amount(:frost_guard) == 0 and result.amount(:assumed) == 0
  claim result.amount(:standing_charge) == 0 and result.amount(:fractions) == 0
  claim every factor: Factor {
    result.amount(:exposed(factor)) == tariff.cost_of(added_kwh(estimate, exposure, month, factor))
  }

  var heat = Statement()
  heat.add(:sheltered, tariff.cost_of(sheltered_kwh(estimate, exposure, month)))
  for at, factor in Factor.all {
    invariant every other: Factor {
      won = tariff.cost_of(added_kwh(estimate, exposure, month, other))
      heat.amount(:exposed(other)) == if Int(other) < at { won } else { 0 }
    }

    heat.add(:exposed(factor), tariff.cost_of(added_kwh(estimate, exposure, month, factor)))
  }

  heat.add(:sheltered, expected_won(estimate, exposure, month, tariff) - heat.billed)
  heat
}

// Each line for heat is priced by itself, and none is just whatever's left over.
pub fn explain(
  status: Status,
  exposure: Exposure,
  month: Month,
  estimate: Estimate,
  average: Kwh,
  tariff: Tariff,
) -> Statement {
  claim result.billed == bill_for(tariff, billed_kwh(status, average))
  claim -10 < result.amount(:rounding) <= 0
  claim result.amount(:standing_charge) == tariff.standing

  // However odd the estimate is, nobody is told that heat should have cost less than nothing.
  claim result.amount(:sheltered) >= 0 and result.expected() >= tariff.standing

  spec need = if status is :unheated(kwh) {
    Int(kwh)
  } else {
    expected_kwh(estimate, exposure, month)
  }

  // Fractions of a won never come to more than a few, and at a whole price there are none.
  spec drift = 100 * (result.expected() - tariff.standing) - tariff.price.units * need
  claim drift.abs() < 500 and result.amount(:fractions).abs() <= 5
  claim if tariff.price.units % 100 == 0 { drift == 0 and result.amount(:fractions) == 0 }

  claim every factor: Factor {
    exposure.count(factor) > 0 or result.amount(:exposed(factor)) == 0
  }

  claim every factor: Factor {
    added = exposure.count(factor) * estimate.added_by(factor, month)
    result.amount(:exposed(factor))
      == if status is :unheated(_) { 0 } else { tariff.cost_of(added) }
  }

  // Nobody is told of an excess that no meter measured, or that their failed meter means no
  // heating.
  claim status is :heated(_) or result.amount(:unexplained) == 0
  claim result.amount(:frost_guard)
    == if status is :unheated(kwh) { tariff.cost_of(kwh) } else { 0 }
  claim status is :failed_meter or result.amount(:assumed) == 0

  kwh = billed_kwh(status, average)
  var statement = Statement()
  if status is :unheated(_) {
    statement.add(:frost_guard, tariff.cost_of(kwh))
  } else {
    statement = expected_heat(estimate, exposure, month, tariff)
    beyond_expected = tariff.cost_of(kwh - expected_kwh(estimate, exposure, month))
    statement.add(if status is :heated(_) { :unexplained } else { :assumed }, beyond_expected)
  }

  statement.add(:standing_charge, tariff.standing)

  // Rounding down takes off from ₩0 to ₩9. But lines that were each rounded to the won can come to
  // a little less than the bill, or to ₩10 more, and what's beyond that range has its own line.
  to_bill = bill_for(tariff, kwh) - statement.billed
  rounded_down = to_bill.clamp(-9, 0)
  statement.add(:fractions, to_bill - rounded_down)
  statement.add(:rounding, rounded_down)
  statement
}

// Whatever the estimate, leaving more homes unheated never lowers a home's expected bill.
pub proof fn an_unheated_neighbor_lowers_no_bill(
  estimate: Estimate,
  warmer: Readings,
  colder: Readings,
  home: Home,
  month: Month,
  status: Status,
  average: Kwh,
  tariff: Tariff,
) {
  require every other: Home {
    if warmer.stood_unheated(other, month) { colder.stood_unheated(other, month) }
  }

  claim explain(status, exposure_of(colder, home, month), month, estimate, average, tariff)
      .expected()
    >= explain(status, exposure_of(warmer, home, month), month, estimate, average, tariff)
      .expected()

  (cold, warm) = (exposure_of(colder, home, month), exposure_of(warmer, home, month))
  prove every factor: Factor {
    added_kwh(estimate, cold, month, factor) >= added_kwh(estimate, warm, month, factor)
  }

  sum_le(
    Factor.all,
    factor => added_kwh(estimate, warm, month, factor),
    factor => added_kwh(estimate, cold, month, factor),
  )
  prove exposed_kwh(estimate, cold, month) >= exposed_kwh(estimate, warm, month)
  prove expected_kwh(estimate, cold, month) >= expected_kwh(estimate, warm, month)
}
