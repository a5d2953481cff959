// The lit homes in each month, against its outside temperature. Clicking a month opens it.
import ../dashboard
import ../rules/figures
import ../rules/lens { Span }
import ../rules/season { Month }
import ../rules/selection { Selection }
import ../rules/spread { Spread, coldest_first, spread_of }
import ../rules/tower { Home }
import ./axis { Axis, keep_apart }
import ./wording

const top = 8
const bottom = 128
const column_width = 30

// The ends of the axis of temperature, in hundredths of a pixel.
const left = 5816
const right = 28_496

live months = coldest_first(dashboard.survey)
live places = places_of(@months.map(month => dashboard.celsius_in(month).units))

// The axis covers the usual weather, and stretches for any that's colder or warmer. Months are then
// moved aside until their columns don't overlap.
fn places_of(tenths: [Int]) -> List<Int> {
  covered = tenths + Month.all.map(month => figures.usual_weather(month).celsius.units)
  span = Span.around(covered.map(it => F64(it)))
  wanted =
    tenths.map(it => left + (F64(right - left) * span.fraction(F64(it))).round().to_int_clamped())
  keep_apart(wanted, 100 * column_width, right)
}

fn across(month: Month) -> F64 {
  at = @months.find(month) else panic("only the months on record are drawn")
  (F64(@places[at]) / 100.0).round_to(1)
}

fn spreads_of(homes: Set<Home>) -> List<Spread> {
  @months.filter_map(month => {
    reports = dashboard.monthly_reports[Int(month)].filter(report => homes.has(report.home))
    spread_of(dashboard.lens, month, reports)
  })
}

// One month alone would have no line or band, so it's drawn across its column.
fn points(axis: Axis, spreads: [Spread], value_of: fn(Spread) -> F64) -> List<Text> {
  offsets: List<F64> = if spreads.size == 1 { [-10.0, 10.0] } else { [0.0] }
  spreads.flat_map(spread => {
    y = axis.place(value_of(spread), bottom, top)
    offsets.map(offset => "{(across(spread.month) + offset).round_to(1)},{y}")
  })
}

fn median_points(axis: Axis, spreads: [Spread]) -> Text {
  points(axis, spreads, it => it.median).join(" ")
}

fn band_points(axis: Axis, spreads: [Spread]) -> Text {
  (points(axis, spreads, it => it.high) + points(axis, spreads, it => it.low).reversed()).join(" ")
}

live whole_tower = spreads_of(Set.of(tower.homes))
live lit = spreads_of(Set.of(dashboard.lit_reports.map(report => report.home)))
live chosen = spreads_of(Set.of([dashboard.chosen]))
live is_selecting = dashboard.selection != (Selection {})

pub view WeatherChart() {
  live axis = Axis((@whole_tower + @lit + @chosen).flat_map(it => [0.0, it.low, it.high]), 5)

  <section class="panel">
    <h2>"By outside temperature"</h2>
    <svg
      id="weather-chart"
      class="drawing"
      viewBox="0 0 300 160"
      role="group"
      aria-label="{dashboard.lens.noun} by outside temperature"
    >
      for tick in @axis.ticks key tick.to_int_clamped() {
        y = @axis.place(tick, bottom, top)
        <path class="grid" d="M42 {y}H300"/>
        <text class="tick" x="38" y={y + 4.0} text-anchor="end">
          {@axis.label(dashboard.lens, tick)}
        </text>
      }
      <polygon class="band" points={band_points(@axis, @lit)}/>
      if @is_selecting {
        <polyline class="tower" points={median_points(@axis, @whole_tower)}/>
      }
      <polyline class="lit" points={median_points(@axis, @lit)}/>
      for own in @chosen {
        <circle
          class="chosen-mark"
          cx={across(own.month)}
          cy={@axis.place(own.median, bottom, top)}
          r="3.5"
        />
      }
      for month in @months { <MonthColumn month={month}/> }
    </svg>
    <ul class="hint key">
      <li class="lit">
        if @is_selecting { "Selected" } else { "Median and middle 80%" }
      </li>
      if @is_selecting { <li class="tower">"Tower"</li> }
      <li class="own">"Home {dashboard.chosen.number()}"</li>
    </ul>
  </section>
}

view MonthColumn(month: Month) {
  live median = @lit.first_where(spread => spread.month == month)?.median
  live figure = @median.map(value => "median {wording.full_measure(dashboard.lens, value)}")
    else "no heated home"
  live label = "{month.label}, {wording.celsius(dashboard.celsius_in(month))}C: {@figure}"

  <g
    class="month"
    class.current={dashboard.period == :month(month)}
    transform="translate({across(month)} 0)"
    role="button"
    tabindex="0"
    aria-label={@label}
    data-tip={@label}
    on.click={dashboard.show_period(:month(month))}
    on.keydown.enter={dashboard.show_period(:month(month))}
    on.keydown.space.prevent={dashboard.show_period(:month(month))}
  >
    <rect x={-column_width / 2} width={column_width} height="160" rx="5"/>
    <text y="143">{month.short}</text>
    <text class="degrees" class.long={dashboard.celsius_in(month) <= -10.0} y="155">
      {wording.celsius(dashboard.celsius_in(month))}
    </text>
  </g>
}
