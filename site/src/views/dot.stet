// One home in a chart, in the color of its window.
import ../dashboard
import ../rules/survey { Report }
import ./colors

pub view Dot(report: Report, value: F64, x: F64, y: F64) {
  live color = colors.color_of(dashboard.lens, dashboard.color_span, value)

  <circle
    class="dot"
    class.faded={not dashboard.selection.has(report)}
    data-home={report.home.number()}
    cx={x}
    cy={y}
    r="2.8"
    fill="rgb({@color.red} {@color.green} {@color.blue})"
  />
  if report.home == dashboard.chosen { <circle class="chosen-mark" cx={x} cy={y} r="6"/> }
}
