// The chosen home's bill among those of the homes that are exposed as it is.
import ../dashboard
import ../rules/lens { Lens, Span }
import ../rules/peers
import ../rules/survey { Report }
import ./wording

const strip_left = 10.0
const strip_width = 300.0

pub view SimilarHomes(report: Report) {
  live homes = peers.similar_homes(dashboard.survey, report.home, dashboard.months)
  live similar = dashboard.reports.filter(other => @homes.has(other.home))

  <h3>"Among homes exposed like it"</h3>
  if Lens.billed.median(@similar) is some(median) {
    <p id="similar" class="hint">
      {comparison(report, @similar.size, median.round().to_int_clamped())}
    </p>
    <Strip report={report} similar={@similar}/>
    <PeerList similar={@similar}/>
  } else {
    <p id="similar" class="hint">
      "No other heated home was exposed on just these sides "
      "{wording.during(dashboard.period, dashboard.months)}. Its expected bill comes from homes "
      "that have some of them."
    </p>
  }
}

fn comparison(report: Report, count: Int, median: Int) -> Text {
  gap = report.statement.billed - median
  difference = if gap == 0 {
    "the same"
  } else {
    "{wording.won(gap.abs())} {if gap > 0 { "more" } else { "less" }}"
  }

  others = if count == 1 {
    "One other home is exposed on the same sides, and paid"
  } else {
    "{count} other homes are exposed on the same sides, and typically paid"
  }

  "{others} {wording.won(median)}. This one paid {difference}."
}

// The lowest bill comes first. There can be over a hundred, so they're only drawn when asked for.
view PeerList(similar: List<Report>) {
  var is_open = false

  <details open={@is_open}>
    <summary on.click.prevent={@is_open = not @is_open}>"List them"</summary>
    if @is_open {
      <ul class="peers">
        for other in similar.sorted_by(it => (it.statement.billed, it.home.number())) {
          <li>
            <button class="link" on.click={dashboard.explain(other.home)}>
              {wording.window_label(:billed, other)}
            </button>
          </li>
        }
      </ul>
    }
  </details>
}

// Every home that was heated throughout is a faint tick, and the similar ones are dots.
view Strip(report: Report, similar: List<Report>) {
  live bills = Lens.billed.measures(dashboard.reports.filter(other => other.is_complete()))
  live span = Span.around(@bills)

  <svg class="drawing" viewBox="0 0 320 46" role="img" aria-label="Its bill among all the others">
    for at, bill in @bills key at { <path class="tick" d="M{across(@span, bill)} 6v20"/> }
    for other in similar {
      <circle
        class="peer"
        cx={across(@span, F64(other.statement.billed))}
        cy={10 + other.home.number() % 7 * 2}
        r="3"
        data-tip={wording.window_label(:billed, other)}
      />
    }
    <circle class="chosen-mark" cx={across(@span, F64(report.statement.billed))} cy="16" r="6"/>
    <text x={strip_left} y="42">{wording.abbreviated_measure(:billed, @span.low)}</text>
    <text x="160" y="42" text-anchor="middle">"all heated homes"</text>
    <text x={strip_left + strip_width} y="42" text-anchor="end">
      {wording.abbreviated_measure(:billed, @span.high)}
    </text>
  </svg>
}

fn across(span: Span, bill: F64) -> F64 {
  (strip_left + strip_width * span.fraction(bill)).round_to(1)
}

pub view NeighborsShare(report: Report) {
  live saved = peers.saved_by_neighbors(dashboard.survey, report.home, dashboard.months)
  live cost = peers.cost_to_neighbors(dashboard.survey, report.home, dashboard.months)

  if @saved > 0 {
    <p class="share warm">
      "Its heated neighbors saved it about " <b>{wording.won(@saved)}</b> " by not standing empty."
    </p>
  }
  if @cost > 0 {
    <p class="share cold">
      "Standing unheated, it added about " <b>{wording.won(@cost)}</b> " to its neighbors' bills."
    </p>
  }
}
