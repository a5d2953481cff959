// The steps that show how far rounding can take the cost of a need.
part of need

proof fn factors_stay_near(need: Need, tariff: Tariff, factors: [Factor]) {
  claim is_near(
    factors.sum(factor => need.spec_added_won(factor, tariff)),
    tariff,
    factors.sum(factor => need.added_kwh(factor)),
    50 * factors.size,
  )

  if factors.size > 0 { factors_stay_near(need, tariff, factors[..factors.size - 1]) }
}

proof fn rounded_won_stays_near(need: Need, tariff: Tariff) {
  claim is_near(need.spec_rounded_won(tariff), tariff, need.spec_kwh(), most_rounding_error)

  factors_stay_near(need, tariff, Factor.all)
}

proof fn a_warmer_home_needs_no_more(cold: Need, warmer: Exposure) {
  require warmer.is_as_warm_as(cold.exposure)
  claim cold.exposed_as(warmer).spec_kwh() <= cold.spec_kwh()

  warm = cold.exposed_as(warmer)
  prove every factor: Factor { cold.added_kwh(factor) >= warm.added_kwh(factor) }
  sum_le(Factor.all, factor => warm.added_kwh(factor), factor => cold.added_kwh(factor))
}

proof fn won_stays_near(need: Need, won: Int, tariff: Tariff) {
  require need.spec_is_won(won, tariff)
  claim won >= 0 and won >= need.spec_rounded_won(tariff)
  claim is_near(won, tariff, need.spec_kwh(), most_rounding_error)

  slack = if tariff.price.units % 100 == 0 { 0 } else { most_rounding_error }
  most = tariff.price.units * need.spec_kwh() + slack
  rounded_won_stays_near(need, tariff)
  prove every warmer: Exposure {
    if warmer.is_as_warm_as(need.exposure) {
      100 * need.exposed_as(warmer).spec_rounded_won(tariff) <= most
    }
  } by {
    rounded_won_stays_near(need.exposed_as(warmer), tariff)
    a_warmer_home_needs_no_more(need, warmer)
  }
}
