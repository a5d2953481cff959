// Explains the chosen home's bill.
import ../dashboard
import ../rules/season { Month }
import ../rules/survey { Report }
import ./similar { NeighborsShare, SimilarHomes }
import ./surroundings { Surroundings }
import ./waterfall { Waterfall }
import ./wording

pub view HomePanel() {
  live report = dashboard.chosen_report
  live home = @report.home

  <section class="panel home-panel" aria-labelledby="home-title">
    <header>
      <hgroup>
        <h2 id="home-title">"Home {@home.number()}"</h2>
        <p class="hint">"Floor {@home.floor}, facing {@home.wing().name}"</p>
      </hgroup>
    </header>
    <p id="verdict" role="status">{verdict(@report)}</p>
    <Surroundings home={@home}/>
    <Waterfall statement={@report.statement} expected_label="Expected bill" billed_label="Billed"/>
    <NeighborsShare report={@report}/>
    if @report.is_complete() { <SimilarHomes report={@report}/> }
  </section>
}

fn verdict(report: Report) -> Text {
  match dashboard.period {
    :month(month) => month_verdict(report, month)
    :winter => winter_verdict(report)
  }
}

fn month_verdict(report: Report, month: Month) -> Text {
  kwh = "{dashboard.survey.billed_kwh(report.home, month).with_commas()} kWh"
  if report.excess is some(excess) {
    is_vacant = dashboard.survey.readings.get(report.home, month).is_vacant
    aside = if is_vacant { " It was listed as vacant, but its heating was on." } else { "" }
    return "It used {kwh} in {month.label}, {against_expected(excess)}.{aside}"
  }

  if report.unheated_months > 0 {
    return "It stood empty and unheated in {month.label}. Its frost guard used {kwh}."
  }

  "Its meter failed in {month.label}, so it's billed for the average of {kwh}, and isn't counted as unheated."
}

fn winter_verdict(report: Report) -> Text {
  excess = report.excess else return "It has no month that was both heated and metered."
  left_out = report.unheated_months + report.failed_months
  if left_out == 0 { return "Over the winter it used {against_expected(excess)}." }
  counted = (Month.all.size - left_out).with_noun("month", "months")
  "In the {counted} that it was heated and metered, it used {against_expected(excess)}."
}

table against_expected(excess: Int) -> Text {
  ..=-1 => "{-excess}% less than its exposure explains"
  0     => "just what its exposure explains"
  else  => "{excess}% more than its exposure explains"
}
