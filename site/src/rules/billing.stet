// One home's bill for one month, and its explanation. need.stet has the heat that's expected of it.
import ./estimate { Estimate }
import ./exposure { Exposure, Factor, exposure_of }
import ./figures { Tariff }
import ./need { Need, is_near, most_rounding_error }
import ./readings { Kwh, Readings, Status }
import ./season { Month }
import ./statement { Cause, Statement }
import ./stats
import ./tower { Home }

// A bill is rounded down to ten won, as is usual in Korea.
pub fn bill_for(tariff: Tariff, kwh: Kwh) -> Int {
  // This is in hundredths of a won, so that no fraction is lost or gained before it's rounded down.
  spec exact = 100 * tariff.standing + tariff.price.units * kwh
  claim result % 10 == 0 and 100 * result <= exact < 100 * (result + 10)

  (tariff.standing + tariff.price.units * kwh / 100) / 10 * 10
}

pub fn billed_kwh(status: Status, average: Kwh) -> Kwh {
  match status {
    :heated(kwh) | :unheated(kwh) => kwh
    :failed_meter => average
  }
}

// A home whose meter failed is billed for this: the mean use of the month's heated homes.
pub fn average_use(readings: Readings, month: Month) -> Kwh {
  // It's their mean to the nearest kWh. No other home is in the total, or in the count.
  spec heated = readings.heated_homes(month)
  spec total = heated.sum(home => Int(readings.metered(home, month)))
  claim (result * heated.size - total).abs() * 2 <= heated.size

  uses = readings.heated_uses(month)
  if uses.is_empty() { return 0 }
  stats.divide_rounded(uses.sum(((_, kwh)) => Int(kwh)), uses.size)
}

// Each line for heat is priced by itself, and none is just whatever's left over.
pub fn explain(status: Status, need: Need, average: Kwh, tariff: Tariff) -> Statement {
  claim result.billed == bill_for(tariff, billed_kwh(status, average))
  claim -10 < result.amount(:rounding) <= 0
  claim result.amount(:standing_charge) == tariff.standing

  // However odd the estimate is, nobody is told that heat should have cost less than nothing.
  claim result.amount(:sheltered) >= 0 and result.expected() >= tariff.standing

  spec expected_kwh = if status is :unheated(kwh) { Int(kwh) } else { need.kwh() }
  spec expected_won = result.expected() - tariff.standing
  claim is_near(expected_won, tariff, expected_kwh, most_rounding_error)
  claim status is :unheated(_) or need.spec_is_won(expected_won, tariff)
  claim result.amount(:sheltered)
    == if status is :unheated(_) {
      0
    } else {
      raise = expected_won - need.spec_rounded_won(tariff)
      tariff.nearest_won(need.spec_sheltered_kwh()) + raise
    }

  claim every factor: Factor {
    added = need.exposure.count(factor) * need.estimate.added_by(factor, need.month)
    result.amount(:exposed(factor))
      == if status is :unheated(_) { 0 } else { tariff.nearest_won(added) }
  }

  claim result.amount(:unexplained) + result.amount(:assumed)
    == tariff.nearest_won(billed_kwh(status, average) - expected_kwh)

  // Nobody is told of an excess that no meter measured, or that their failed meter means no
  // heating.
  claim status is :heated(_) or result.amount(:unexplained) == 0
  claim result.amount(:frost_guard)
    == if status is :unheated(kwh) { tariff.nearest_won(kwh) } else { 0 }
  claim status is :failed_meter or result.amount(:assumed) == 0

  // Fractions of a won are only what rounding down can't take. They never come to more than a few,
  // and at a whole price there are none.
  spec fractions = result.amount(:fractions)
  claim fractions == 0 or result.amount(:rounding) == if fractions > 0 { 0 } else { -9 }
  claim fractions.abs() <= if tariff.price.units % 100 == 0 { 0 } else { 5 }

  kwh = billed_kwh(status, average)
  var statement = Statement()
  if status is :unheated(_) {
    statement.add(:frost_guard, tariff.cost_of(kwh))
  } else {
    statement.add(:sheltered, need.sheltered_won(tariff))
    add_exposures(edit statement, need, tariff)
    beyond_expected = tariff.cost_of(kwh - need.kwh())
    statement.add(if status is :heated(_) { :unexplained } else { :assumed }, beyond_expected)
  }

  statement.add(:standing_charge, tariff.standing)

  // Rounding down takes off from ₩0 to ₩9. But lines that were each rounded to the won can come to
  // a little less than the bill, or to ₩10 more, and what's beyond that range has its own line.
  to_bill = bill_for(tariff, kwh) - statement.billed
  rounded_down = to_bill.clamp(-9, 0)
  statement.add(:fractions, to_bill - rounded_down)
  statement.add(:rounding, rounded_down)
  statement
}

fn add_exposures(edit statement: Statement, need: Need, tariff: Tariff) {
  claim statement.billed
    == old statement.billed + Factor.all.sum(factor => need.spec_added_won(factor, tariff))
  claim every cause: Cause {
    added = if cause is :exposed(factor) { need.spec_added_won(factor, tariff) } else { 0 }
    statement.amount(cause) == old statement.amount(cause) + added
  }

  for at, factor in Factor.all {
    invariant statement.billed
      == old statement.billed + Factor.all[..at].sum(done => need.spec_added_won(done, tariff))
    invariant every cause: Cause {
      added = statement.amount(cause) - old statement.amount(cause)
      if cause is :exposed(done) and Int(done) < at {
        added == need.spec_added_won(done, tariff)
      } else {
        added == 0
      }
    }

    statement.add(:exposed(factor), need.added_won(factor, tariff))
  }
}

pub proof fn an_average_goes_by_its_own_month(a: Readings, b: Readings, month: Month) {
  require a.has_same_heat_in(b, month)
  claim average_use(a, month) == average_use(b, month)

  filter_same(tower.homes, home => a.was_heated(home, month), home => b.was_heated(home, month))
  prove a.heated_uses(month) == b.heated_uses(month)
}

// Whatever the estimate, leaving more homes unheated never lowers a home's expected bill.
pub proof fn an_unheated_neighbor_lowers_no_bill(
  estimate: Estimate,
  warmer: Readings,
  colder: Readings,
  home: Home,
  month: Month,
  status: Status,
  average: Kwh,
  tariff: Tariff,
) {
  require every other: Home {
    if warmer.stood_unheated(other, month) { colder.stood_unheated(other, month) }
  }

  spec cold = Need { estimate, exposure: exposure_of(colder, home, month), month }
  spec warm = Need { estimate, exposure: exposure_of(warmer, home, month), month }
  claim explain(status, cold, average, tariff).expected()
    >= explain(status, warm, average, tariff).expected()

  prove warm.exposure.is_as_warm_as(cold.exposure)
  prove every other: Exposure {
    if other.is_as_warm_as(warm.exposure) { other.is_as_warm_as(cold.exposure) }
  }
}
