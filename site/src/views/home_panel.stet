// Explains the chosen home's bill.
import icons { Icon }
import ../dashboard
import ../rules/season { Month }
import ../rules/survey { Report }
import ../rules/tower { Home }
import ./similar { NeighborsShare, SimilarHomes }
import ./surroundings { Surroundings }
import ./waterfall { Waterfall }
import ./wording

pub view HomePanel() {
  live report = dashboard.chosen_report
  live home = @report.home

  <section class="panel home-panel" aria-labelledby="home-title">
    <header>
      <hgroup>
        <h2 id="home-title" tabindex="-1">"Home {@home.number()}"</h2>
        <p class="hint">"Floor {@home.floor}, facing {@home.wing().name}"</p>
      </hgroup>
      <button class="small" on.click={toggle_comparing()}>
        <Icon name={icons.scale}/>
        if dashboard.pinned is none { "Compare" } else { "Stop comparing" }
      </button>
    </header>
    if dashboard.pinned is some(pinned) and pinned != @home {
      <Comparison report={@report} other={dashboard.survey.report(pinned, dashboard.period)}/>
    } else {
      <Explanation report={@report}/>
    }
  </section>
}

fn toggle_comparing() {
  if dashboard.pinned is none { dashboard.start_comparing() } else { dashboard.stop_comparing() }
}

view Explanation(report: Report) {
  if dashboard.pinned is none {
    <p id="verdict" role="status">{verdict(report)}</p>
  } else {
    <p id="verdict" class="prompt" role="status">
      "Now click another home, to see why their bills differ."
    </p>
  }
  <Surroundings home={report.home}/>
  <Waterfall statement={report.statement} expected_label="Expected bill" billed_label="Billed"/>
  <UnknownCosts home={report.home}/>
  <NeighborsShare report={report}/>
  if report.is_complete() { <SimilarHomes report={report}/> }
}

view Comparison(report: Report, other: Report) {
  live gap = report.statement.minus(other.statement)

  <p id="verdict" role="status">
    "It paid {wording.won(report.statement.billed)} "
    "{wording.during(dashboard.period, dashboard.months)}, and "
    "{other.home.number()} paid {wording.won(other.statement.billed)}."
  </p>
  <Surroundings home={report.home}/>
  <h3>"{report.home.number()} less {other.home.number()}, cause by cause"</h3>
  <Waterfall
    statement={@gap}
    expected_label="Expected difference"
    billed_label="Difference in the bills"
  />
  <UnknownCosts home={report.home}/>
  <UnknownCosts home={other.home}/>
}

view UnknownCosts(home: Home) {
  live unknown = dashboard.survey.unknown_exposures(home, dashboard.months)

  if not @unknown.is_empty() {
    <p class="hint unknown-costs">
      "The cost of {wording.factor_list(@unknown)} is unknown. Whatever that added to the bill of "
      "{home.number()} is in the unexplained line."
    </p>
  }
}

fn verdict(report: Report) -> Text {
  match dashboard.period {
    :month(month) => month_verdict(report, month)
    :winter => winter_verdict(report)
  }
}

fn month_verdict(report: Report, month: Month) -> Text {
  kwh = "{dashboard.survey.billed_kwh(report.home, month).with_commas()} kWh"
  if report.excess is some(excess) {
    is_vacant = dashboard.survey.readings.get(report.home, month).is_vacant
    aside = if is_vacant { " It was listed as vacant, but its heating was on." } else { "" }
    return "It used {kwh} in {month.label}, {against_expected(excess)}.{aside}"
  }

  if report.unheated_months > 0 {
    return "It stood empty and unheated in {month.label}. Its frost guard used {kwh}."
  }

  "Its meter failed in {month.label}, so it's billed for the average of {kwh}, and isn't counted as unheated."
}

fn winter_verdict(report: Report) -> Text {
  excess = report.excess else return "It has no month that was both heated and metered."
  left_out = report.unheated_months + report.failed_months
  if left_out == 0 {
    return "Over {wording.winter_of(dashboard.months)} it used {against_expected(excess)}."
  }

  counted = (dashboard.months.size - left_out).with_noun("month", "months")
  "In the {counted} that it was heated and metered, it used {against_expected(excess)}."
}

table against_expected(excess: Int) -> Text {
  ..=-1 => "{-excess}% less than its exposure explains"
  0     => "just what its exposure explains"
  else  => "{excess}% more than its exposure explains"
}
