// What each exposure is estimated to add, and for a made-up winter, what it really added.
import ../dashboard
import ../rules/exposure { Factor }
import ../rules/lens { Span }
import ../rules/made_up
import ../rules/observations { fewest_homes }
import ./wording

fn estimated_won(factor: Factor) -> Int {
  dashboard.months.sum(month => dashboard.survey.rate(factor, month))
}

fn true_won(factor: Factor) -> Int {
  dashboard.months.sum(month => {
    dashboard.survey.readings.tariff(month).cost_of(made_up.true_kwh(factor, month))
  })
}

pub view RatesPanel() {
  <section class="panel">
    <h2>"What each exposure adds {wording.during(dashboard.period, dashboard.months)}"</h2>
    <p id="rates-basis" class="hint">
      if dashboard.is_whole_winter {
        "Estimated from all of the winter's readings, "
      } else {
        "Estimated from the readings for {wording.month_list(dashboard.survey.months_on_record)}, "
      }
      "against a home that faces south and has a heated neighbor or a stairwell on every side. A "
      "rate needs at least {fewest_homes} homes behind it, and is rough if it has few."
    </p>
    <Rates key={dashboard.source}/>
  </section>
}

view Rates() {
  var shows_truth = false
  live amounts = Factor.all.map(estimated_won)
    + if @shows_truth { Factor.all.map(true_won) } else { [] }
  live span = Span { low: 0.0, high: F64(max(@amounts.max() else 0, 1)) }

  <ul class="rates">
    for factor in Factor.all {
      <Rate factor={factor} span={@span} shows_truth={@shows_truth}/>
    }
  </ul>
  if dashboard.source is :made_up(seed) {
    <label>
      <input type="checkbox" role="switch" checked={edit @shows_truth}/>
      "Show what this made-up winter really hides"
    </label>
    if @shows_truth { <PlantedFaults seed={seed}/> }
  }
}

view Rate(factor: Factor, span: Span, shows_truth: Bool) {
  live homes = dashboard.survey.estimate.homes_with(factor)
  live readings = dashboard.survey.estimate.readings_with(factor)
  live won = estimated_won(factor)

  <li class.neighbor={factor.is_neighbor()}>
    <span class="name">{factor.label}</span>
    <span class="track">
      <span class="estimate" style.width="{(100.0 * span.fraction(F64(@won))).round_to(1)}%"></span>
      if shows_truth {
        <span
          class="truth"
          style.left="{(100.0 * span.fraction(F64(true_won(factor)))).round_to(1)}%"
        ></span>
      }
    </span>
    <b>
      if dashboard.survey.estimate.knows(factor) { "{wording.signed_won(@won)}" } else { "Unknown" }
    </b>
    <small>
      if shows_truth {
        "really {wording.signed_won(true_won(factor))}"
      } else {
        <span>"{@homes.with_noun("home", "homes")}, "</span>
        <span>"{@readings.with_noun("reading", "readings")}"</span>
      }
    </small>
  </li>
}

view PlantedFaults(seed: Int) {
  live faults = made_up.winter(seed).faults

  <ul class="faults">
    for fault in @faults key fault.line {
      <li>
        <b>"Line {fault.line.zero_pad(2)}, {wording.floors(fault.bottom, fault.top)}. "</b>
        "{fault.what}, adding {fault.percent}% since {fault.since.label}."
      </li>
    }
  </ul>
}
