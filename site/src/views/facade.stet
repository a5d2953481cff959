// The drawing of the tower, with a window for each home.
import ../dashboard
import ../rules/runs { Run }
import ../rules/survey { Report }
import ../rules/tower { Home, Side }
import ./colors
import ./layout { home_height, home_width, left_of, top_of }
import ./scenery { Shell, Skyline }
import ./wording

pub view Facade() {
  <svg
    id="facade"
    class="drawing"
    viewBox="0 0 {layout.width} {layout.height}"
    role="group"
    aria-label="The tower's homes"
  >
    <Skyline/>
    <Shell/>
    for report in dashboard.reports { <HomeWindow report={report}/> }
    if dashboard.pinned is some(pinned) { <Outline home={pinned} is_pinned={true}/> }
    <Outline home={dashboard.chosen}/>
    for at, finding in dashboard.findings { <RunOutline rank={at + 1} run={finding.run}/> }
  </svg>
}

// The arrow keys move from home to home, and cross the stairwells too.
fn step(side: Side) {
  from = dashboard.chosen
  next = tower.home_at(from.line + side.across, from.floor + side.up) else return
  dashboard.choose(next)
  Window.focus("home-{next.number()}")
}

view RunOutline(rank: Int, run: Run) {
  <g class="run" transform="translate({left_of(run.line)} {top_of(run.top)})" aria-hidden="true">
    <rect width={home_width} height={run.height() * home_height} rx="3"/>
    <circle r="8"/>
    <text y="4">"{rank}"</text>
  </g>
}

view Outline(home: Home, is_pinned: Bool = false) {
  <rect
    class="outline"
    class.pinned={is_pinned}
    x={left_of(home.line)}
    y={top_of(home.floor)}
    width={home_width}
    height={home_height}
    rx="2"
  />
}

view HomeWindow(report: Report) {
  live home = report.home
  live is_chosen = dashboard.chosen == @home
  live label = wording.window_label(dashboard.lens, report)

  <g
    id="home-{@home.number()}"
    class="home"
    class.unlit={not dashboard.selection.has(report)}
    transform="translate({left_of(@home.line)} {top_of(@home.floor)})"
    role="button"
    tabindex={if @is_chosen { 0 } else { -1 }}
    aria-pressed={@is_chosen}
    aria-label={@label}
    data-tip={@label}
    on.click={dashboard.choose(@home)}
    on.keydown.left.prevent={step(:left)}
    on.keydown.right.prevent={step(:right)}
    on.keydown.up.prevent={step(:above)}
    on.keydown.down.prevent={step(:below)}
  >
    <rect class="wall" width={home_width} height={home_height}/>
    match dashboard.lens.window(report) {
      :figure(value) => <HeatedWindow report={report} value={value}/>
      :unheated => <UnheatedWindow/>
      :failed_meter => {
        <FailedWindow/>
        if report.unheated_months > 0 { <PartlyUnheated/> }
      }
    }
  </g>
}

view HeatedWindow(report: Report, value: F64) {
  live color = colors.color_of(dashboard.lens, dashboard.color_span, value)

  <rect
    class="glass"
    x="3"
    y="3"
    width="36"
    height="15"
    fill="rgb({@color.red} {@color.green} {@color.blue})"
  />
  <path class="frame" d="M13 3v15M29 3v15M3 14h36"/>
  if report.unheated_months > 0 { <PartlyUnheated/> }
  if report.failed_months > 0 { <PartlyFailed/> }
}

pub view UnheatedWindow() {
  <rect class="unheated" x="3.5" y="3.5" width="35" height="14"/>
  <path class="snowflake" d="M21 5.5v10M16.7 8l8.6 5M16.7 13l8.6-5"/>
}

pub view FailedWindow() {
  <rect class="failed" x="3.5" y="3.5" width="35" height="14"/>
  <text class="question" x="21" y="15">"?"</text>
}

// Over the whole winter, a folded corner marks a home that was one of those for some of it.
pub view PartlyUnheated() { <path class="partly-unheated" d="M3 3h10L3 13z"/> }

pub view PartlyFailed() { <path class="partly-failed" d="M39 3H29l10 10z"/> }
