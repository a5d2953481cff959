// Each floor's homes, level with that floor in the facade. Dragging up or down selects floors.
import widgets/range_slider
import ../dashboard
import ../rules/selection { Floors, Selection }
import ../rules/tower { floor_count }
import ./axis { Axis, axis_for }
import ./brush { Brush }
import ./dot { Dot }
import ./layout { ground, home_height, middle_of, top_of }
import ./wording

const width = 180
const left = 12
const right = 168

fn brush(floors: Floors) {
  dashboard.select(Selection { ..dashboard.selection, floors })
}

pub view FloorChart() {
  live axis = axis_for(dashboard.lens, dashboard.reports)
  live floors = dashboard.selection.floors

  <svg
    id="floor-chart"
    class="drawing"
    viewBox="0 0 {width} {layout.height}"
    role="img"
    aria-label="{dashboard.lens.noun} by floor"
  >
    <text class="title" x={width / 2} y="24">"By floor"</text>
    <text x={width / 2} y="39">"Lines mark medians"</text>
    for tick in @axis.ticks key tick.to_int_clamped() {
      x = @axis.place(tick, left, right)
      <path class="grid" d="M{x} {top_of(floor_count)}V{ground}"/>
      <text class="tick" x={x} y={ground + 17}>{@axis.label(dashboard.lens, tick)}</text>
    }
    if @floors != (Floors {}) {
      <rect
        class="brushed"
        y={top_of(@floors.top)}
        width={width}
        height={(@floors.top - @floors.bottom + 1) * home_height}
      />
    }
    <polyline class="median" points={median_points(@axis)}/>
    for report in dashboard.reports {
      value = dashboard.lens.measure(report) else continue
      y = middle_of(report.home.floor) + report.home.line % 3 * 3 - 3
      <Dot report={report} value={value} x={@axis.place(value, left, right)} y={F64(y)}/>
    }
    <path class="axis" d="M0 {ground + 1}H{width}"/>
    <Brush
      cells={floor_count}
      is_vertical={true}
      y={top_of(floor_count)}
      width={width}
      height={floor_count * home_height}
      on.brush={brush(Floors { bottom: floor_count - value.last, top: floor_count - value.first })}
    />
  </svg>
}

// The medians follow the other charts' brushes, but not this chart's own.
fn median_points(axis: Axis) -> Text {
  others = Selection { ..dashboard.selection, floors: Floors {} }
  var points = List<Text>()
  for floor in 1..=floor_count {
    reports = dashboard.reports.filter(report => report.home.floor == floor and others.has(report))
    median = dashboard.lens.median(reports) else continue
    points.push("{axis.place(median, left, right)},{middle_of(floor)}")
  }

  points.join(" ")
}

pub view FloorSlider() {
  var range = range_slider.Range { low: 1, high: floor_count }

  task follow_the_brush {
    restart on dashboard.selection.floors

    @range = range_slider.Range {
      low: dashboard.selection.floors.bottom,
      high: dashboard.selection.floors.top,
    }
  }

  <div class="floor-slider">
    <p class="hint">"Showing {wording.floors(@range.low, @range.high)}"</p>
    <range_slider.Slider
      aria-label="Floors"
      low_label="Lowest floor"
      high_label="Highest floor"
      min={1}
      max={floor_count}
      value={edit @range}
      on.input={brush(Floors { bottom: @range.low, top: @range.high })}
    />
  </div>
}
