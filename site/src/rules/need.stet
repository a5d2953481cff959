// The heat that a home is expected to use in a month, and what that costs in whole won.
//
// Each `spec_` function defines what the code of the same name has to return. Claims use those,
// since their sums can't overflow.
import ./estimate { Estimate }
import ./exposure { Exposure, Factor }
import ./figures { Tariff }
import ./season { Month }

part lemmas/need

pub data Need { estimate: read Estimate, exposure: Exposure, month: Month }

pub fn Need.kwh(self) -> Int {
  claim result >= 1
  claim result == @spec_kwh()

  exposed = @exposed_kwh()
  @sheltered_kwh(exposed) + exposed
}

// Readings that fit the estimate badly can take it below zero. But a heated home uses at least
// 1 kWh, so this is raised until it's that much, both alone and with the home's exposure.
fn Need.sheltered_kwh(self, exposed: Int) -> Int {
  proved require exposed == Factor.all.sum(factor => @added_kwh(factor))
  claim result == @spec_sheltered_kwh()

  least = max(1, 1 - exposed)
  max(@estimate.sheltered(@month), least)
}

fn Need.exposed_kwh(self) -> Int {
  claim result == Factor.all.sum(factor => @added_kwh(factor))

  Factor.all.sum(factor => @added_kwh(factor))
}

fn Need.added_kwh(self, factor: Factor) -> Int {
  @exposure.count(factor) * @estimate.added_by(factor, @month)
}

// A factor's line in an explanation.
pub fn Need.added_won(self, factor: Factor, tariff: Tariff) -> Int {
  claim result == @spec_added_won(factor, tariff)

  tariff.cost_of(@added_kwh(factor))
}

// The line for a sheltered home's heat. It's those kWh to the nearest won, raised by whatever the
// rounded lines together fall short of `Need.won`.
pub fn Need.sheltered_won(self, tariff: Tariff) -> Int {
  spec total = result + Factor.all.sum(factor => @spec_added_won(factor, tariff))
  claim @spec_is_won(total, tariff) and total >= 0
  claim is_near(total, tariff, @kwh(), most_rounding_error)
  claim result > 0

  won = @won(tariff)
  proof won_stays_near(self, won, tariff)
  won - Factor.all.sum(factor => @added_won(factor, tariff))
}

// If a home is expected to use next to nothing, an unheated neighbor only moves kWh from one line
// to another, and rounding those can lose a won. But that neighbor mustn't lower the expected bill,
// and heat mustn't cost less than nothing. So this is more than `rounded_won` in just those cases.
fn Need.won(self, tariff: Tariff) -> Int {
  claim @spec_is_won(result, tariff)

  var won = 0
  for warmer in @exposure.with_neighbors_heated() {
    won = max(won, @exposed_as(warmer).rounded_won(tariff))
  }

  won
}

// What the lines come to, if each is rounded to the nearest won.
fn Need.rounded_won(self, tariff: Tariff) -> Int {
  claim result == @spec_rounded_won(tariff)

  sheltered = @sheltered_kwh(@exposed_kwh())
  tariff.cost_of(sheltered) + Factor.all.sum(factor => @added_won(factor, tariff))
}

fn Need.exposed_as(self, exposure: Exposure) -> Need { Need { ..self, exposure } }

pub spec fn Need.spec_kwh(self) -> Int {
  opaque

  exposed = Factor.all.sum(factor => @added_kwh(factor))
  max(max(@estimate.sheltered(@month), 1) + exposed, 1)
}

pub spec fn Need.spec_sheltered_kwh(self) -> Int {
  @spec_kwh() - Factor.all.sum(factor => @added_kwh(factor))
}

pub spec fn Need.spec_added_won(self, factor: Factor, tariff: Tariff) -> Int {
  tariff.nearest_won(@added_kwh(factor))
}

pub spec fn Need.spec_rounded_won(self, tariff: Tariff) -> Int {
  opaque

  tariff.nearest_won(@spec_sheltered_kwh())
    + Factor.all.sum(factor => @spec_added_won(factor, tariff))
}

// This defines `Need.won`. It's the least that's neither below nothing, nor below the rounded lines
// for this exposure or for the same with fewer unheated neighbors.
pub spec fn Need.spec_is_won(self, won: Int, tariff: Tariff) -> Bool {
  opaque

  is_enough = every warmer: Exposure {
    if warmer.is_as_warm_as(@exposure) { won >= @exposed_as(warmer).spec_rounded_won(tariff) }
  }

  is_needed = any warmer: Exposure {
    warmer.is_as_warm_as(@exposure) and won == @exposed_as(warmer).spec_rounded_won(tariff)
  }

  won >= 0 and is_enough and (won == 0 or is_needed)
}

// This is in hundredths of a won. There are at most nine lines, and each is within half a won.
pub const most_rounding_error = 9 * 50

// `won` is within `most` hundredths of what the kWh cost exactly. At a whole price, it's exact.
pub spec fn is_near(won: Int, tariff: Tariff, kwh: Int, most: Int) -> Bool {
  error = 100 * won - tariff.price.units * kwh
  error.abs() <= if tariff.price.units % 100 == 0 { 0 } else { most }
}
