// One home's bill for one month, and its explanation.
import ./estimate { Estimate }
import ./exposure { Exposure, Factor, exposure_of }
import ./figures { Tariff }
import ./readings { Kwh, Readings, Status }
import ./season { Month }
import ./statement { Cause, Statement }
import ./stats
import ./tower { Home }

// A bill is rounded down to ten won, as is usual in Korea.
pub fn bill_for(tariff: Tariff, kwh: Kwh) -> Int {
  // This is in hundredths of a won, so that no fraction is lost or gained before it's rounded down.
  spec exact = 100 * tariff.standing + tariff.price.units * kwh
  claim result % 10 == 0 and 100 * result <= exact < 100 * (result + 10)

  (tariff.standing + tariff.price.units * kwh / 100) / 10 * 10
}

// A home whose meter failed is billed for this: the mean use of the month's heated homes.
pub fn average_use(readings: Readings, month: Month) -> Kwh {
  // It's their mean to the nearest kWh. No other home is in the total, or in the count.
  spec heated = readings.heated_homes(month)
  spec total = heated.sum(home => Int(readings.metered(home, month)))
  claim (result * heated.size - total).abs() * 2 <= heated.size

  uses = readings.heated_uses(month)
  if uses.is_empty() { return 0 }
  stats.divide_rounded(uses.sum(((_, kwh)) => Int(kwh)), uses.size)
}

pub proof fn an_average_goes_by_its_own_month(a: Readings, b: Readings, month: Month) {
  require a.has_same_heat(b, month)
  claim average_use(a, month) == average_use(b, month)

  filter_same(tower.homes, home => a.was_heated(home, month), home => b.was_heated(home, month))
  prove a.heated_uses(month) == b.heated_uses(month)
}

pub fn billed_kwh(status: Status, average: Kwh) -> Kwh {
  match status {
    :heated(kwh) | :unheated(kwh) => kwh
    :failed_meter => average
  }
}

fn added_kwh(estimate: Estimate, exposure: Exposure, month: Month, factor: Factor) -> Int {
  exposure.count(factor) * estimate.added_by(factor, month)
}

fn exposed_kwh(estimate: Estimate, exposure: Exposure, month: Month) -> Int {
  claim result == Factor.all.sum(factor => added_kwh(estimate, exposure, month, factor))

  Factor.all.sum(factor => added_kwh(estimate, exposure, month, factor))
}

// Claims about won use these two, which can't overflow, for a home's expected and sheltered kWh.
spec fn needed_kwh(estimate: Estimate, exposure: Exposure, month: Month) -> Int {
  opaque

  exposed = Factor.all.sum(factor => added_kwh(estimate, exposure, month, factor))
  max(max(estimate.sheltered(month), 1) + exposed, 1)
}

spec fn sheltered_need(estimate: Estimate, exposure: Exposure, month: Month) -> Int {
  needed_kwh(estimate, exposure, month)
    - Factor.all.sum(factor => added_kwh(estimate, exposure, month, factor))
}

// Readings that fit the estimate badly can take it below zero. But a heated home uses at least
// 1 kWh, so this is raised until it's that much, both alone and with the home's exposure.
fn sheltered_kwh(estimate: Estimate, exposure: Exposure, month: Month) -> Int {
  claim result == sheltered_need(estimate, exposure, month)

  least = max(1, 1 - exposed_kwh(estimate, exposure, month))
  max(estimate.sheltered(month), least)
}

pub fn expected_kwh(estimate: Estimate, exposure: Exposure, month: Month) -> Int {
  claim result >= 1
  claim result == needed_kwh(estimate, exposure, month)

  sheltered_kwh(estimate, exposure, month) + exposed_kwh(estimate, exposure, month)
}

// `won` is within `most` hundredths of what the kWh cost exactly. At a whole price, it's exact.
spec fn is_near(won: Int, tariff: Tariff, kwh: Int, most: Int) -> Bool {
  error = 100 * won - tariff.price.units * kwh
  error.abs() <= if tariff.price.units % 100 == 0 { 0 } else { most }
}

spec fn nearest_added(
  estimate: Estimate,
  exposure: Exposure,
  month: Month,
  tariff: Tariff,
  factor: Factor,
) -> Int {
  tariff.nearest_won(added_kwh(estimate, exposure, month, factor))
}

// What the lines of a home's expected heat come to, if each is rounded to the nearest won.
spec fn nearest_total(estimate: Estimate, exposure: Exposure, month: Month, tariff: Tariff) -> Int {
  opaque

  tariff.nearest_won(sheltered_need(estimate, exposure, month))
    + Factor.all.sum(factor => nearest_added(estimate, exposure, month, tariff, factor))
}

fn rounded_won(estimate: Estimate, exposure: Exposure, month: Month, tariff: Tariff) -> Int {
  claim result == nearest_total(estimate, exposure, month, tariff)

  tariff.cost_of(sheltered_kwh(estimate, exposure, month))
    + Factor.all.sum(factor => tariff.cost_of(added_kwh(estimate, exposure, month, factor)))
}

proof fn rounding_stays_near(
  estimate: Estimate,
  exposure: Exposure,
  month: Month,
  tariff: Tariff,
  factors: [Factor],
) {
  claim is_near(
    factors.sum(factor => nearest_added(estimate, exposure, month, tariff, factor)),
    tariff,
    factors.sum(factor => added_kwh(estimate, exposure, month, factor)),
    50 * factors.size,
  )

  if factors.size > 0 {
    rounding_stays_near(estimate, exposure, month, tariff, factors[..factors.size - 1])
  }
}

// There are at most nine lines, and each is within half a won.
proof fn total_stays_near(estimate: Estimate, exposure: Exposure, month: Month, tariff: Tariff) {
  claim is_near(
    nearest_total(estimate, exposure, month, tariff),
    tariff,
    needed_kwh(estimate, exposure, month),
    450,
  )

  rounding_stays_near(estimate, exposure, month, tariff, Factor.all)
}

proof fn a_warmer_home_needs_no_more(
  estimate: Estimate,
  warm: Exposure,
  cold: Exposure,
  month: Month,
) {
  require warm.is_as_warm_as(cold)
  claim needed_kwh(estimate, warm, month) <= needed_kwh(estimate, cold, month)

  prove every factor: Factor {
    added_kwh(estimate, cold, month, factor) >= added_kwh(estimate, warm, month, factor)
  }

  sum_le(
    Factor.all,
    factor => added_kwh(estimate, warm, month, factor),
    factor => added_kwh(estimate, cold, month, factor),
  )
}

// It's the least that's neither below nothing, nor below `nearest_total` for this exposure or for
// the same with fewer unheated neighbors.
spec fn is_expected_won(
  won: Int,
  estimate: Estimate,
  exposure: Exposure,
  month: Month,
  tariff: Tariff,
) -> Bool {
  opaque

  is_enough = every warmer: Exposure {
    if warmer.is_as_warm_as(exposure) { won >= nearest_total(estimate, warmer, month, tariff) }
  }

  is_needed = any warmer: Exposure {
    warmer.is_as_warm_as(exposure) and won == nearest_total(estimate, warmer, month, tariff)
  }

  won >= 0 and is_enough and (won == 0 or is_needed)
}

proof fn expected_stays_near(
  won: Int,
  estimate: Estimate,
  exposure: Exposure,
  month: Month,
  tariff: Tariff,
) {
  require is_expected_won(won, estimate, exposure, month, tariff)
  claim won >= 0 and won >= nearest_total(estimate, exposure, month, tariff)
  claim is_near(won, tariff, needed_kwh(estimate, exposure, month), 450)

  need = needed_kwh(estimate, exposure, month)
  slack = if tariff.price.units % 100 == 0 { 0 } else { 450 }
  total_stays_near(estimate, exposure, month, tariff)
  prove every warmer: Exposure {
    if warmer.is_as_warm_as(exposure) {
      100 * nearest_total(estimate, warmer, month, tariff) <= tariff.price.units * need + slack
    }
  } by {
    total_stays_near(estimate, warmer, month, tariff)
    a_warmer_home_needs_no_more(estimate, warmer, exposure, month)
  }
}

// If a home is expected to use next to nothing, an unheated neighbor only moves kWh from one line
// to another, and rounding those can lose a won. But that neighbor mustn't lower the expected bill,
// and heat mustn't cost less than nothing. So this is more than `rounded_won` in just those cases.
fn expected_won(estimate: Estimate, exposure: Exposure, month: Month, tariff: Tariff) -> Int {
  claim is_expected_won(result, estimate, exposure, month, tariff)

  var won = 0
  for warmer in exposure.with_neighbors_heated() {
    won = max(won, rounded_won(estimate, warmer, month, tariff))
  }

  won
}

fn expected_heat(
  estimate: Estimate,
  exposure: Exposure,
  month: Month,
  tariff: Tariff,
) -> Statement {
  claim is_expected_won(result.billed, estimate, exposure, month, tariff) and result.billed >= 0
  claim is_near(result.billed, tariff, expected_kwh(estimate, exposure, month), 450)
  claim result.amount(:sheltered) - tariff.nearest_won(sheltered_need(estimate, exposure, month))
    == result.billed - nearest_total(estimate, exposure, month, tariff)
  claim result.amount(:sheltered) > 0
  claim result.amount(:unexplained) == 0 and result.amount(:rounding) == 0
  claim result.amount(:frost_guard) == 0 and result.amount(:assumed) == 0
  claim result.amount(:standing_charge) == 0 and result.amount(:fractions) == 0
  claim every factor: Factor {
    result.amount(:exposed(factor)) == nearest_added(estimate, exposure, month, tariff, factor)
  }

  sheltered = tariff.cost_of(sheltered_kwh(estimate, exposure, month))
  var heat = Statement()
  heat.add(:sheltered, sheltered)
  for at, factor in Factor.all {
    invariant heat.billed
      == sheltered
        + Factor.all[..at].sum(done => nearest_added(estimate, exposure, month, tariff, done))
    invariant heat.amount(:sheltered) == sheltered
    invariant every cause: Cause { cause is :sheltered | :exposed(_) or heat.amount(cause) == 0 }
    invariant every other: Factor {
      won = nearest_added(estimate, exposure, month, tariff, other)
      heat.amount(:exposed(other)) == if Int(other) < at { won } else { 0 }
    }

    heat.add(:exposed(factor), tariff.cost_of(added_kwh(estimate, exposure, month, factor)))
  }

  expected = expected_won(estimate, exposure, month, tariff)
  proof expected_stays_near(expected, estimate, exposure, month, tariff)
  heat.add(:sheltered, expected - heat.billed)
  heat
}

// Each line for heat is priced by itself, and none is just whatever's left over.
pub fn explain(
  status: Status,
  exposure: Exposure,
  month: Month,
  estimate: Estimate,
  average: Kwh,
  tariff: Tariff,
) -> Statement {
  claim result.billed == bill_for(tariff, billed_kwh(status, average))
  claim -10 < result.amount(:rounding) <= 0
  claim result.amount(:standing_charge) == tariff.standing

  // However odd the estimate is, nobody is told that heat should have cost less than nothing.
  claim result.amount(:sheltered) >= 0 and result.expected() >= tariff.standing

  spec need = if status is :unheated(kwh) {
    Int(kwh)
  } else {
    expected_kwh(estimate, exposure, month)
  }

  claim is_near(result.expected() - tariff.standing, tariff, need, 450)
  claim status is :unheated(_)
    or is_expected_won(result.expected() - tariff.standing, estimate, exposure, month, tariff)
  claim result.amount(:sheltered)
    == if status is :unheated(_) {
      0
    } else {
      raise = result.expected() - tariff.standing - nearest_total(estimate, exposure, month, tariff)
      tariff.nearest_won(sheltered_need(estimate, exposure, month)) + raise
    }

  claim result.amount(:unexplained) + result.amount(:assumed)
    == tariff.nearest_won(billed_kwh(status, average) - need)

  // Fractions of a won are only what rounding down can't take. They never come to more than a few,
  // and at a whole price there are none.
  spec fractions = result.amount(:fractions)
  claim fractions == 0 or result.amount(:rounding) == if fractions > 0 { 0 } else { -9 }
  claim fractions.abs() <= if tariff.price.units % 100 == 0 { 0 } else { 5 }

  claim every factor: Factor {
    exposure.count(factor) > 0 or result.amount(:exposed(factor)) == 0
  }

  claim every factor: Factor {
    added = exposure.count(factor) * estimate.added_by(factor, month)
    result.amount(:exposed(factor))
      == if status is :unheated(_) { 0 } else { tariff.nearest_won(added) }
  }

  // Nobody is told of an excess that no meter measured, or that their failed meter means no
  // heating.
  claim status is :heated(_) or result.amount(:unexplained) == 0
  claim result.amount(:frost_guard)
    == if status is :unheated(kwh) { tariff.nearest_won(kwh) } else { 0 }
  claim status is :failed_meter or result.amount(:assumed) == 0

  kwh = billed_kwh(status, average)
  var statement = Statement()
  if status is :unheated(_) {
    statement.add(:frost_guard, tariff.cost_of(kwh))
  } else {
    statement = expected_heat(estimate, exposure, month, tariff)
    beyond_expected = tariff.cost_of(kwh - expected_kwh(estimate, exposure, month))
    statement.add(if status is :heated(_) { :unexplained } else { :assumed }, beyond_expected)
  }

  statement.add(:standing_charge, tariff.standing)

  // Rounding down takes off from ₩0 to ₩9. But lines that were each rounded to the won can come to
  // a little less than the bill, or to ₩10 more, and what's beyond that range has its own line.
  to_bill = bill_for(tariff, kwh) - statement.billed
  rounded_down = to_bill.clamp(-9, 0)
  statement.add(:fractions, to_bill - rounded_down)
  statement.add(:rounding, rounded_down)
  statement
}

// Whatever the estimate, leaving more homes unheated never lowers a home's expected bill.
pub proof fn an_unheated_neighbor_lowers_no_bill(
  estimate: Estimate,
  warmer: Readings,
  colder: Readings,
  home: Home,
  month: Month,
  status: Status,
  average: Kwh,
  tariff: Tariff,
) {
  require every other: Home {
    if warmer.stood_unheated(other, month) { colder.stood_unheated(other, month) }
  }

  claim explain(status, exposure_of(colder, home, month), month, estimate, average, tariff)
      .expected()
    >= explain(status, exposure_of(warmer, home, month), month, estimate, average, tariff)
      .expected()

  (cold, warm) = (exposure_of(colder, home, month), exposure_of(warmer, home, month))
  prove warm.is_as_warm_as(cold)
  prove every other: Exposure {
    if other.is_as_warm_as(warm) { other.is_as_warm_as(cold) }
  }
}
