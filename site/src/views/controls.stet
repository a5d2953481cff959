// The choice of period and lens, the key to the colors, and what's selected.
import ../dashboard
import ../rules/lens { Lens }
import ../rules/season { Month }
import ../rules/selection { Selection }
import ./colors
import ./facade { FailedWindow, PartlyFailed, PartlyUnheated, UnheatedWindow }
import ./wording

pub view PeriodPicker() {
  <div class="segmented periods" role="group" aria-label="Period">
    for month in Month.all {
      is_on_record = dashboard.survey.months_on_record.has(month)
      <button
        aria-label={month.label}
        disabled={not is_on_record}
        aria-pressed={dashboard.period == :month(month)}
        on.click={dashboard.show_period(:month(month))}
      >
        {month.short}
        <small>
          if is_on_record { "{wording.celsius(dashboard.celsius_in(month))}" } else { "–" }
        </small>
      </button>
    }
    <button
      class.partial={not dashboard.is_whole_winter}
      aria-label="All winter"
      aria-pressed={dashboard.period == :winter}
      on.click={dashboard.show_period(:winter)}
    >
      "All winter"
      if not dashboard.is_whole_winter {
        <small>{wording.month_list(dashboard.survey.months_on_record)}</small>
      }
    </button>
  </div>
}

pub view LensPicker() {
  <div class="segmented" role="group" aria-label="Color the homes by">
    for choice in Lens.all {
      <button aria-pressed={dashboard.lens == choice} on.click={dashboard.look_through(choice)}>
        {choice.label}
      </button>
    }
  </div>
}

pub view Legend() {
  <ul class="legend">
    <li id="color-scale">
      <span>{wording.abbreviated_measure(dashboard.lens, dashboard.color_span.low)}</span>
      <svg class="ramp" viewBox="0 0 25 2.5" aria-hidden="true">
        for step in 0..25 {
          color = colors.color_at(dashboard.lens, F64(step) / 24.0)
          <rect x={step} width="1" height="2.5" fill="rgb({color.red} {color.green} {color.blue})"/>
        }
      </svg>
      <span>{wording.abbreviated_measure(dashboard.lens, dashboard.color_span.high)}</span>
    </li>
    if has_key(:unheated) { <Key label="Unheated"><UnheatedWindow/></Key> }
    if has_key(:failed_meter) { <Key label="Failed meter"><FailedWindow/></Key> }
    if dashboard.period == :winter {
      <Key label="Ever unheated"><PartlyUnheated/></Key>
      <Key label="Ever failed"><PartlyFailed/></Key>
    }
  </ul>
}

// A winter seldom has such a window, and its legend is short of room.
fn has_key(window: lens.Window) -> Bool {
  dashboard.period != :winter or dashboard.reports.any(it => dashboard.lens.window(it) == window)
}

view Key(label: Str, children: view()) {
  <li>
    <svg class="drawing" viewBox="0 0 42 21" aria-hidden="true">
      <rect x="3" y="3" width="36" height="15" fill="#93307a"/>
      children()
    </svg>
    {label}
  </li>
}

pub view SelectionSummary() {
  live count = dashboard.lit_reports.size.with_noun("home", "homes")

  <div class="selection">
    if dashboard.selection == (Selection {}) {
      <p id="selection" class="hint">
        "Click a home to explain its bill. Drag on a chart to pick out homes."
      </p>
    } else {
      <p id="selection" role="status"><b>{@count}</b>" {wording.describe(dashboard.selection)}"</p>
      <button class="small" on.click={dashboard.clear_selection()}>"Show all"</button>
    }
  </div>
}
