// The vertical runs among the brushed homes.
import icons { Icon }
import ../dashboard
import ../rules/inspection { Finding }
import ../rules/lens { excess_span }
import ../rules/selection { Selection }
import ../rules/survey { Report }
import ./colors
import ./wording

fn find_runs() {
  dashboard.select(Selection { band: selection.suspicious })
  dashboard.look_through(:unexplained)
}

pub view RunsPanel() {
  <section class="panel" tabindex="-1">
    <h2>"Runs worth inspecting"</h2>
    if dashboard.findings.is_empty() {
      <p id="no-runs" class="hint">
        if dashboard.selection.band.is_brushed() {
          "No three of the brushed homes with an excess are directly above one another."
        } else {
          "One home's excess may be a habit. The same excess on three or more floors in a row "
          "points to something they share, such as a riser or a wall."
        }
      </p>
      if dashboard.selection != (Selection { band: selection.suspicious }) {
        <button class="primary" on.click={find_runs()}>
          <Icon name={icons.scan_search}/>
          "Brush {wording.percent(selection.suspicious.from)} and up"
        </button>
      }
    } else {
      <ol class="runs">
        for at, finding in dashboard.findings { <FindingRow rank={at + 1} finding={finding}/> }
      </ol>
    }
  </section>
}

view FindingRow(rank: Int, finding: Finding) {
  live run = finding.run

  <li>
    <button
      class="plain"
      data-tip={history_label(finding)}
      on.click={dashboard.choose(finding.worst)}
    >
      <span class="rank">"{rank}"</span>
      <span class="place">
        "Line {@run.line.zero_pad(2)}, {wording.floors(@run.bottom, @run.top)}"
      </span>
      <b>{wording.full_measure(:unexplained, finding.excess)}</b>
      <small>"{wording.won(finding.won)} extra"</small>
      <History finding={finding}/>
      if not finding.passed_over.is_empty() {
        <span class="passed-over">
          "Passes over {finding.passed_over.map(passed_label).join(", ")}"
        </span>
      }
    </button>
  </li>
}

fn passed_label(report: Report) -> Text {
  why = if report.failed_months == 0 {
    "unheated"
  } else if report.unheated_months == 0 {
    "failed meter"
  } else {
    "unheated and failed meter"
  }

  "{report.home.number()} ({why})"
}

fn history_label(finding: Finding) -> Text {
  months = dashboard.survey.months_on_record.map(month => {
    excess = inspection.excess_in(dashboard.survey, finding, month)
    "{month.short} {excess.map(it => wording.full_measure(:unexplained, it)) else "–"}"
  })

  months.join(", ")
}

view History(finding: Finding) {
  <span class="history" aria-hidden="true">
    for month in dashboard.survey.months_on_record {
      if inspection.excess_in(dashboard.survey, finding, month) is some(excess) {
        color = colors.color_of(:unexplained, excess_span, excess)
        <span
          class.bright={excess.abs() >= 18.0}
          style.background-color="rgb({color.red} {color.green} {color.blue})"
          data-tip="{month.label}: {wording.full_measure(:unexplained, excess)}"
        >
          {month.short.first_bytes(1)}
        </span>
      } else {
        <span data-tip="{month.label}: no heated home">"–"</span>
      }
    }
  </span>
}
