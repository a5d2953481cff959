// A histogram of the unexplained excess, to brush.
import widgets/range_slider
import ../dashboard
import ../rules/lens { excess_span }
import ../rules/selection { Band, Selection, bar_count, count_by_bar, edge_of }
import ./brush { Brush }
import ./colors
import ./wording

const bar_pixels = 7
const width = bar_count * bar_pixels
const baseline = 84

fn brush(band: Band) { dashboard.select(Selection { ..dashboard.selection, band }) }

fn across(excess: Int) -> F64 {
  F64((excess - selection.lowest_excess) * bar_pixels) / F64(selection.bar_width)
}

pub view ExcessChart() {
  live band = dashboard.selection.band

  <section class="panel">
    <h2>"Unexplained excess"</h2>
    <p class="hint">"Homes by how far their use is from what's expected. Drag across the bars."</p>
    <div class="plot">
      <svg
        id="excess-chart"
        class="drawing"
        viewBox="0 0 {width} {baseline + 18}"
        role="img"
        aria-label="Homes by unexplained excess"
      >
        if @band.is_brushed() {
          <rect
            class="brushed"
            x={across(@band.from)}
            width={across(@band.below) - across(@band.from)}
            height={baseline}
          />
        }
        <Bars/>
        <path class="axis" d="M0 {baseline}H{width}"/>
        for excess in [-20, 0, 20, 40] {
          <text x={across(excess)} y={baseline + 14} text-anchor="middle">
            {wording.percent(excess)}
          </text>
        }
        if dashboard.chosen_report.excess is some(excess) {
          x = selection.bar_of(excess) * bar_pixels + bar_pixels / 2
          <circle class="chosen-mark" cx={x} cy={baseline - 3} r="4.5"/>
        }
        <Brush
          cells={bar_count}
          width={width}
          height={baseline + 18}
          on.brush={brush(Band { from: edge_of(value.first), below: edge_of(value.last + 1) })}
        />
      </svg>
    </div>
    <BandSlider/>
  </section>
}

view Bars() {
  live counts = count_by_bar(dashboard.reports)
  live lit_counts = count_by_bar(dashboard.lit_reports)
  live tallest = @counts.max() else 0

  for bar, count in @counts key bar {
    if count == 0 { continue }
    (height, lit) = (height_of(count, @tallest), height_of(@lit_counts[bar], @tallest))
    color = colors.color_of(:unexplained, excess_span, F64(edge_of(bar) + 1))
    <g class="bar" transform="translate({bar * bar_pixels} {baseline}) scale(1 -1)">
      <rect class="unlit" width={bar_pixels - 1} height={height}/>
      <rect
        class="lit"
        width={bar_pixels - 1}
        height={lit}
        fill="rgb({color.red} {color.green} {color.blue})"
      />
    </g>
  }
}

// A bar of one home is kept tall enough to see.
fn height_of(count: Int, tallest: Int) -> F64 {
  if count == 0 { 0.0 } else { max(80.0 * F64(count) / F64(tallest), 2.5).round_to(1) }
}

view BandSlider() {
  var range = range_slider.Range { low: selection.lowest_excess, high: selection.highest_excess }

  task follow_the_brush {
    restart on dashboard.selection.band

    @range = range_slider.Range {
      low: dashboard.selection.band.from,
      high: dashboard.selection.band.below,
    }
  }

  <range_slider.Slider
    aria-label="Excess in percent"
    low_label="Least excess"
    high_label="Excess below"
    min={selection.lowest_excess}
    max={selection.highest_excess}
    step={selection.bar_width}
    value={edit @range}
    on.input={brush(Band { from: @range.low, below: @range.high })}
  />
}
