// Brings the records, the estimate and the tariff together, to report on any home for any period.
import ./billing
import ./estimate { Estimate }
import ./exposure { Exposure, Factor, exposure_of, times_exposed }
import ./need { Need }
import ./readings { Kwh, Readings, Status }
import ./season { Month, Period }
import ./statement { Statement }
import ./stats
import ./tower { Home }

pub type Survey {
  pub readonly readings: Readings,
  pub readonly months_on_record: List<Month>,
  pub readonly estimate: Estimate,
  averages: List<Kwh>,
} where averages.size == Month.all.size
  // What's worked out in advance is never out of step with the records.
  claim @months_on_record == Month.all.filter(month => @readings.is_on_record(month))
  claim is_fitted(@estimate, @readings)
  claim every month: Month {
    @averages[Int(month)] == billing.average_use(@readings, month)
  }

spec fn is_fitted(estimate: Estimate, readings: Readings) -> Bool {
  opaque

  Estimate(readings) returns _ and identical(estimate, Estimate(readings))
}

pub fn Survey.new(readings: Readings) -> Survey {
  claim identical(result.readings, readings)

  averages = Month.all.map(month => billing.average_use(readings, month))
  months_on_record = readings.months_on_record()
  Survey { readings, months_on_record, estimate: Estimate(readings), averages }
}

// A month that isn't on record is in no period, not even its own.
pub fn Survey.months_in(self, period: Period) -> List<Month> {
  claim every month: Month {
    result.has(month)
      == (@readings.is_on_record(month) and (period == :winter or period == :month(month)))
  }

  claim result.all_distinct(month => month)

  Month.all.filter(month => period.has(month) and @months_on_record.has(month))
}

pub fn Survey.status(self, home: Home, month: Month) -> Status { @readings.status(home, month) }

pub fn Survey.exposure(self, home: Home, month: Month) -> Exposure {
  exposure_of(@readings, home, month)
}

fn Survey.need(self, home: Home, month: Month) -> Need {
  Need { estimate: @estimate, exposure: @exposure(home, month), month }
}

pub fn Survey.billed_kwh(self, home: Home, month: Month) -> Kwh {
  claim if @readings.get(home, month).kwh is some(metered) and metered > 0 { result == metered }
  claim if @readings.meter_failed(home, month) { result == billing.average_use(@readings, month) }

  billing.billed_kwh(@status(home, month), @averages[Int(month)])
}

// What having a factor once adds to a heated home's bill, at the month's own price.
pub fn Survey.rate(self, factor: Factor, month: Month) -> Int {
  claim result == @readings.tariff(month).nearest_won(@estimate.added_by(factor, month))

  @readings.tariff(month).cost_of(@estimate.added_by(factor, month))
}

// What a factor adds to one month's bill. An unheated home has no heat to lose.
pub spec fn Survey.charge(self, home: Home, month: Month, factor: Factor) -> Int {
  opaque

  if @readings.stood_unheated(home, month) { return 0 }
  times = times_exposed(@readings, home, month, factor)
  @readings.tariff(month).nearest_won(times * @estimate.added_by(factor, month))
}

fn Survey.explain_month(self, home: Home, month: Month) -> Statement {
  claim result.billed == billing.bill_for(@readings.tariff(month), @billed_kwh(home, month))
  claim every factor: Factor {
    result.amount(:exposed(factor)) == @charge(home, month, factor)
  }

  claim result.amount(:standing_charge) == @readings.tariff(month).standing
  claim -9 <= result.amount(:rounding) <= 0 <= result.amount(:frost_guard)
  claim -5 <= result.amount(:fractions) <= 5
  claim (result.amount(:frost_guard) > 0) == @readings.stood_unheated(home, month)
  claim result.amount(:unexplained) == 0 or @readings.was_heated(home, month)
  claim result.amount(:assumed) == 0 or @readings.meter_failed(home, month)

  (average, tariff) = (@averages[Int(month)], @readings.tariff(month))
  billing.explain(@status(home, month), @need(home, month), average, tariff)
}

pub fn Survey.explain(self, home: Home, months: [Month]) -> Statement {
  claim result.billed
    == months.sum(month => billing.bill_for(@readings.tariff(month), @billed_kwh(home, month)))
  claim result.amount(:standing_charge)
    == months.sum(month => Int(@readings.tariff(month).standing))
  claim -9 * months.size <= result.amount(:rounding) <= 0
  claim -5 * months.size <= result.amount(:fractions) <= 5 * months.size

  // Each month is charged for its own exposure, so a vacancy adds nothing in any other.
  claim every factor: Factor {
    result.amount(:exposed(factor)) == months.sum(month => @charge(home, month, factor))
  }

  // A home is only said to have been unheated, measured or unread in a period in which it was.
  claim (result.amount(:frost_guard) == 0)
    == every month in months { not @readings.stood_unheated(home, month) }
  claim result.amount(:unexplained) == 0
    or any month in months { @readings.was_heated(home, month) }
  claim result.amount(:assumed) == 0 or any month in months { @readings.meter_failed(home, month) }

  var total = Statement()
  for at, month in months {
    invariant -9 * at <= total.amount(:rounding) <= 0 <= total.amount(:frost_guard)
    invariant -5 * at <= total.amount(:fractions) <= 5 * at
    invariant (total.amount(:frost_guard) == 0)
      == every done in months[..at] { not @readings.stood_unheated(home, done) }

    total.add_all(@explain_month(home, month))
  }

  total
}

// These two are what a month adds to a home's use, and to what's expected of it, for its excess.
spec fn Survey.counted_use(self, home: Home, month: Month) -> Int {
  if @readings.was_heated(home, month) { @readings.metered(home, month) } else { 0 }
}

spec fn Survey.counted_need(self, home: Home, month: Month) -> Int {
  if not @readings.was_heated(home, month) { return 0 }
  Need { estimate: @estimate, exposure: exposure_of(@readings, home, month), month }.kwh()
}

// A half is rounded away from zero. This has nothing in it that's counted in won.
pub spec fn Survey.true_excess(self, home: Home, months: [Month]) -> Int? {
  opaque

  if months.all(month => not @readings.was_heated(home, month)) { return none }
  use = months.sum(month => @counted_use(home, month))
  need = months.sum(month => @counted_need(home, month))
  size = ((100 * (use - need)).abs() * 2 + need) / max(need * 2, 1)
  if use < need { -size } else { size }
}

// How far a home's use is above what's expected, as a whole percentage. Only the months in which
// it was heated and metered count, so it's none if there were no such months.
pub fn Survey.excess(self, home: Home, months: [Month]) -> Int? {
  claim (result is none) == months.all(month => @status(home, month) is not :heated(_))

  // Each month's use is set against that month's own exposure, and the percentage is the nearest.
  spec use = months.sum(month => @counted_use(home, month))
  spec need = months.sum(month => @counted_need(home, month))
  claim if result is some(percent) {
    need > 0 and (percent * need - 100 * (use - need)).abs() * 2 <= need
  }

  claim result == @true_excess(home, months)

  if not months.any(month => @status(home, month) is :heated(_)) { return none }
  var used = 0, expected = 0
  for at, month in months {
    invariant used == months[..at].sum(done => @counted_use(home, done))
    invariant expected == months[..at].sum(done => @counted_need(home, done))
    invariant expected >= 0
    invariant expected > 0 or every done in months[..at] { not @readings.was_heated(home, done) }

    :heated(kwh) = @status(home, month) else continue
    used += kwh
    expected += @need(home, month).kwh()
  }

  stats.divide_rounded(100 * (used - expected), expected)
}

// The exposures that have no line in a home's explanation because their cost is unknown. Only a
// heated and metered month has anything unexplained, so no other counts.
pub fn Survey.unknown_exposures(self, home: Home, months: [Month]) -> List<Factor> {
  claim every factor: Factor {
    had_it = any month in months {
      @readings.was_heated(home, month) and times_exposed(@readings, home, month, factor) > 0
    }

    result.has(factor) == (had_it and not @estimate.knows(factor))
  }

  Factor.all.filter(factor => {
    not @estimate.knows(factor) and months.any(month => {
      @status(home, month) is :heated(_) and @exposure(home, month).count(factor) > 0
    })
  })
}

pub data Report {
  key home: Home,
  statement: Statement,
  excess: Int?,
  unheated_months: Int,
  failed_months: Int,
}

// Whether the home was heated and metered for the whole period.
pub fn Report.is_complete(self) -> Bool { @unheated_months == 0 and @failed_months == 0 }

pub fn Survey.report(self, home: Home, period: Period) -> Report {
  claim result.home == home
  claim identical(result.statement, @explain(home, @months_in(period)))

  // Proofs need the excess by its spec, which can't overflow. `excess` claims to equal that.
  claim result.excess == @true_excess(home, @months_in(period))

  claim result.is_complete()
    == every month in @months_in(period) { @readings.was_heated(home, month) }
  claim result.unheated_months
    == @months_in(period).count(month => @readings.stood_unheated(home, month))
  claim result.failed_months
    == @months_in(period).count(month => @readings.meter_failed(home, month))

  months = @months_in(period)
  Report {
    home,
    statement: @explain(home, months),
    excess: @excess(home, months),
    unheated_months: @readings.unheated_months(home, months).size,
    failed_months: @readings.failed_months(home, months).size,
  }
}

pub fn Survey.reports(self, period: Period) -> List<Report> {
  claim result.map(report => report.home) == tower.homes
  claim every report in result { identical(report, @report(report.home, period)) }

  // This follows from the claim above, but only for a call of `report` that's known to return. So
  // inspection.stet's proofs about runs need it said outright.
  claim every report in result {
    report.excess == @true_excess(report.home, @months_in(period))
  }

  tower.homes.map(home => @report(home, period))
}

// Nobody is shown a line for a cold neighbor, unless a home that touches theirs was listed as
// vacant and had a working meter, in one and the same month of the period that they're looking at.
pub proof fn no_cold_line_without_a_vacancy(survey: Survey, home: Home, period: Period) {
  require every other: Home {
    every month in survey.months_in(period) {
      reading = survey.readings.get(other, month)
      if tower.share_a_surface(home, other) and reading.is_vacant { (reading.kwh else 0) == 0 }
    }
  }

  claim every item in survey.report(home, period).statement.items() {
    item.cause is not :exposed(:cold_beside | :cold_above | :cold_below)
  }

  // With no unheated neighbor in any month, each month's charge is 0, and so is their sum.
  prove every month in survey.months_in(period) {
    exposure_of(survey.readings, home, month).unheated_neighbors() == 0
  } by {
    exposure.a_failed_meter_chills_nobody(survey.readings, home, month)
  }

  prove every factor: Factor {
    if factor.is_neighbor() {
      every month in survey.months_in(period) { survey.charge(home, month, factor) == 0 }
    }
  }

  prove every factor: Factor {
    if factor.is_neighbor() {
      survey.months_in(period).sum(month => survey.charge(home, month, factor)) == 0
    }
  }
}

// Whatever the other months hold, and whichever of them are on record, a month's bill is the same.
pub proof fn no_month_changes_the_bill_of_another(a: Survey, b: Survey, home: Home, month: Month) {
  require a.readings.has_same_heat_in(b.readings, month)
  require a.readings.tariff(month) == b.readings.tariff(month)

  claim a.readings.is_on_record(month) == b.readings.is_on_record(month)
  claim if a.explain(home, [month]) returns first and b.explain(home, [month]) returns second {
    first.billed == second.billed
  }

  billing.an_average_goes_by_its_own_month(a.readings, b.readings, month)
}

// A month that isn't on record has no bill, no failed meter and no vacancy.
pub proof fn a_missing_month_is_empty(survey: Survey, home: Home, month: Month) {
  require not survey.readings.is_on_record(month)

  claim if survey.report(home, :month(month)) returns report {
    report.statement.billed == 0 and report.failed_months == 0 and report.unheated_months == 0
  }
}

// Neither a tariff nor a month that isn't on record changes the estimate, a period's months, who's
// unheated or an excess.
pub proof fn only_recorded_heat_is_judged(a: Survey, b: Survey, home: Home, period: Period) {
  require a.readings.has_same_recorded_heat(b.readings)

  spec months = a.months_in(period)
  claim identical(a.estimate, b.estimate) and b.months_in(period) == months
  claim every month in months { a.status(home, month) == b.status(home, month) }
  claim a.true_excess(home, months) == b.true_excess(home, months)

  estimate.only_recorded_heat_moves_an_estimate(a.readings, b.readings)
  same_months(a, b, period)
  same_excess(a, b, home, months)
}

proof fn same_months(a: Survey, b: Survey, period: Period) {
  require a.readings.has_same_recorded_heat(b.readings)
  claim a.months_in(period) == b.months_in(period)

  filter_same(
    Month.all,
    month => a.readings.is_on_record(month),
    month => b.readings.is_on_record(month),
  )
}

proof fn same_excess(a: Survey, b: Survey, home: Home, months: [Month]) {
  require identical(a.estimate, b.estimate)
  require every month in months { a.readings.has_same_heat_in(b.readings, month) }
  claim a.true_excess(home, months) == b.true_excess(home, months)

  prove every month in months {
    exposure_of(a.readings, home, month) == exposure_of(b.readings, home, month)
  } by {
    exposure.only_touching_homes_matter(a.readings, b.readings, home, month)
  }

  prove every month in months {
    a.readings.was_heated(home, month) == b.readings.was_heated(home, month)
  }

  sum_same(months, month => a.counted_use(home, month), month => b.counted_use(home, month))
  sum_same(months, month => a.counted_need(home, month), month => b.counted_need(home, month))
}
