// The three ways to look at a home. The facade and the charts all follow the same one.
import ./season { Period }
import ./stats
import ./survey { Report, Survey }
import ./tower { Home }

pub table Lens | label: Str    | noun: Str {
  billed       | "Billed"      | "Bill"
  expected     | "Expected"    | "Expected bill"
  unexplained  | "Unexplained" | "Unexplained excess"
}

// This is in won or in percent. It's none for a home that was never both heated and metered, so
// that an empty home or a failed meter is never drawn as a low bill.
pub fn Lens.measure(self, report: Report) -> F64? {
  excess = try report.excess
  match self {
    :billed => F64(report.statement.billed)
    :expected => F64(report.statement.expected())
    :unexplained => F64(excess)
  }
}

pub fn Lens.measures(self, reports: [Report]) -> List<F64> {
  reports.filter_map(report => @measure(report))
}

// The figure for a typical one of these homes, as on a floor or in a wing.
// An excess already goes by just the heated months, so it counts even if there were others.
pub fn Lens.median(self, reports: [Report]) -> F64? {
  stats.median(@measures(reports.filter(report => self == :unexplained or report.is_complete())))
}

// A bill with unheated or unread months in it doesn't show what a home costs to heat. So it can't
// move a typical bill, wherever it comes among the others.
pub proof fn a_partial_bill_moves_no_median(
  lens: Lens,
  before: [Report],
  partial: Report,
  after: [Report],
) {
  require lens != :unexplained and not partial.is_complete()
  require before.size + after.size < Size.max_items()
  claim identical(lens.median(before + [partial] + after), lens.median(before + after))
}

// What a home's window stands for. Its drawing and its label both follow this.
pub type Window = figure(F64) | unheated | failed_meter

pub fn Lens.window(self, report: Report) -> Window {
  if @measure(report) is some(value) { return :figure(value) }
  if report.failed_months > 0 { :failed_meter } else { :unheated }
}

// A window is shown as unheated only if the home was so in every month of the period. One month of
// a failed meter is enough to rule that out.
pub proof fn a_window_shows_what_happened(lens: Lens, survey: Survey, home: Home, period: Period) {
  window = lens.window(survey.report(home, period))
  (records, months) = (survey.readings, survey.months_in(period))
  claim (window is :unheated) == every month in months { records.stood_unheated(home, month) }
  claim (window is :figure(_)) == any month in months { records.was_heated(home, month) }
}

pub data Span { low: F64, high: F64 }

pub fn Span.around(values: [F64]) -> Span {
  Span { low: stats.quantile(values, 0) else 0.0, high: stats.quantile(values, 100) else 0.0 }
}

// Where a value lies, from 0 at the low end to 1 at the high end, and no further.
pub fn Span.fraction(self, value: F64) -> F64 {
  if @high <= @low { return 0.5 }
  ((value - @low) / (@high - @low)).clamp(0.0, 1.0)
}

pub const excess_span = Span { low: -30.0, high: 30.0 }

// The values that the colors run between. Billed and expected share theirs, so that they can be
// compared, and a few extreme homes aren't allowed to wash out the rest.
pub fn Lens.color_span(self, reports: [Report]) -> Span {
  if self == :unexplained { return excess_span }

  // Complete bills set the scale, unless they're too few to stand for the rest.
  drawn = Lens.billed.measures(reports)
  complete = Lens.billed.measures(reports.filter(report => report.is_complete()))
  bills = if complete.size * 2 >= drawn.size { complete } else { drawn }
  Span { low: stats.quantile(bills, 2) else 0.0, high: stats.quantile(bills, 98) else 0.0 }
}

expect [5.0, 15.0, 99.0].map(value => Span { low: 10.0, high: 30.0 }.fraction(value))
  == [0.0, 0.25, 1.0]

expect Span { low: 7.0, high: 7.0 }.fraction(7.0) == 0.5
