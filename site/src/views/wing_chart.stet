// Each wing's homes, under their own lines in the facade. Clicking a wing selects it.
import ../dashboard
import ../rules/selection { Selection }
import ../rules/tower { Wing }
import ./axis { Axis, axis_for }
import ./dot { Dot }
import ./layout { left_of, margin, wing_width }
import ./wording

const height = 150
const top = 34
const bottom = 140

fn toggle(wing: Wing) {
  next: Wing? = if dashboard.selection.wing == wing { none } else { wing }
  dashboard.select(Selection { ..dashboard.selection, wing: next })
}

pub view WingChart() {
  live axis = axis_for(dashboard.lens, dashboard.reports)

  <svg
    id="wing-chart"
    class="drawing"
    viewBox="0 0 {layout.width} {height}"
    role="group"
    aria-label="{dashboard.lens.noun} by orientation"
  >
    for tick in @axis.ticks key tick.to_int_clamped() {
      y = @axis.place(tick, bottom, top)
      <path class="grid" d="M{margin} {y}H{layout.width - margin}"/>
      <text class="tick" x={margin - 3} y={y + 4.0} text-anchor="end">
        {@axis.label(dashboard.lens, tick)}
      </text>
    }
    for wing in Wing.all { <WingPanel wing={wing} axis={@axis}/> }
    for report in dashboard.reports {
      value = dashboard.lens.measure(report) else continue
      x = F64(left_of(report.home.line)) + 7.0 + 1.2 * F64(report.home.floor)
      <Dot report={report} value={value} x={x.round_to(1)} y={@axis.place(value, bottom, top)}/>
    }
  </svg>
}

view WingPanel(wing: Wing, axis: Axis) {
  live within = Selection { ..dashboard.selection, wing }
  live median = dashboard.lens.median(dashboard.reports.filter(it => @within.has(it)))

  <g
    class="wing"
    transform="translate({layout.left_of_wing(wing)} 0)"
    role="button"
    tabindex="0"
    aria-label="{wing.label} wing"
    aria-pressed={dashboard.selection.wing == wing}
    data-tip="The figure and the line mark the median home"
    on.click={toggle(wing)}
    on.keydown.enter={toggle(wing)}
    on.keydown.space.prevent={toggle(wing)}
  >
    <rect y="2" width={wing_width} height={height - 4} rx="6"/>
    <text class="title" x="7" y="19">"Faces {wing.name}"</text>
    if @median is some(median) {
      <text class="figure" x={wing_width - 7} y="19" text-anchor="end">
        {wording.full_measure(dashboard.lens, median)}
      </text>
      <path class="median" d="M0 {axis.place(median, bottom, top)}h{wing_width}"/>
    }
  </g>
}
