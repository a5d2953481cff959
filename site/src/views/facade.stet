// The drawing of the tower, with a window for each home.
import ../dashboard
import ../rules/survey { Report }
import ./colors
import ./layout { home_height, home_width, left_of, top_of }
import ./scenery { Shell, Skyline }
import ./wording

pub view Facade() {
  <svg
    class="drawing"
    viewBox="0 0 {layout.width} {layout.height}"
    role="group"
    aria-label="The tower's homes"
  >
    <Skyline/>
    <Shell/>
    for report in dashboard.reports { <HomeWindow report={report}/> }
  </svg>
}

view HomeWindow(report: Report) {
  live home = report.home
  live label = wording.window_label(dashboard.lens, report)

  <g
    id="home-{@home.number()}"
    class="home"
    transform="translate({left_of(@home.line)} {top_of(@home.floor)})"
    role="img"
    aria-label={@label}
    data-tip={@label}
  >
    <rect class="wall" width={home_width} height={home_height}/>
    if dashboard.lens.measure(report) is some(value) {
      color = colors.color_of(dashboard.lens, dashboard.color_span, value)
      <rect
        class="glass"
        x="3"
        y="3"
        width="36"
        height="15"
        fill="rgb({color.red} {color.green} {color.blue})"
      />
      <path class="frame" d="M13 3v15M29 3v15M3 14h36"/>
      if report.unheated_months > 0 { <path class="partly-unheated" d="M3 3h8l-8 8z"/> }
      if report.failed_months > 0 { <path class="partly-failed" d="M39 3h-8l8 8z"/> }
    } else if report.failed_months > 0 {
      <FailedWindow/>
    } else {
      <UnheatedWindow/>
    }
  </g>
}

pub view UnheatedWindow() {
  <rect class="unheated" x="3.5" y="3.5" width="35" height="14"/>
  <path class="snowflake" d="M21 5.5v10M16.7 8l8.6 5M16.7 13l8.6-5"/>
}

pub view FailedWindow() {
  <rect class="failed" x="3.5" y="3.5" width="35" height="14"/>
  <text class="question" x="21" y="15">"?"</text>
}
