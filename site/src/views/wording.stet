// How figures and periods are written.
import ../rules/exposure { Factor }
import ../rules/figures { Celsius }
import ../rules/lens { Lens }
import ../rules/season { Month, Period }
import ../rules/selection { Band, Floors, Selection }
import ../rules/statement { Cause }
import ../rules/survey { Report }

table sign(amount: Int) -> Str {
  ..=-1 => "−"
  0     => ""
  else  => "+"
}

pub fn won(amount: Int) -> Text {
  "{if amount < 0 { "−" } else { "" }}₩{amount.abs().with_commas()}"
}

pub fn signed_won(amount: Int) -> Text { "{sign(amount)}{won(amount.abs())}" }

pub fn percent(amount: Int) -> Text { "{sign(amount)}{amount.abs()}%" }

pub fn celsius(degrees: Celsius) -> Text { "{degrees.text().replace("-", "−")}°" }

// A lens's measure, to the nearest won or percent.
pub fn full_measure(lens: Lens, value: F64) -> Text {
  whole = value.round().to_int_clamped()
  if lens == :unexplained { percent(whole) } else { won(whole) }
}

// The same with won in thousands, as in ₩99k. `gap` is how far it is from the next label, if it's
// one of a row. Labels under ₩1,000 apart would be rounded to the same or a wrong figure, so those
// are written as ₩5.5k if that's exact, and otherwise in full.
pub fn abbreviated_measure(lens: Lens, value: F64, gap: F64? = none) -> Text {
  if lens == :unexplained or value < 1000.0 { return full_measure(lens, value) }
  if gap is some(apart) and apart < 1000.0 {
    whole = value.round().to_int_clamped()
    return if whole % 100 == 0 { "{won(whole / 1000)}.{whole % 1000 / 100}k" } else { won(whole) }
  }

  "{won((value / 1000.0).round().to_int_clamped())}k"
}

pub fn during(period: Period, months: [Month]) -> Text {
  match period {
    :month(month) => "in {month.label}"
    :winter => "over {winter_of(months)}"
  }
}

// Part of a winter is named by its months, as in "the winter (Oct, Jan)".
pub fn winter_of(months: [Month]) -> Text {
  if months == Month.all { "the winter" } else { "the winter ({month_list(months)})" }
}

pub fn cause_label(cause: Cause) -> Str {
  match cause {
    :standing_charge => "Standing charge"
    :sheltered => "Heat for a sheltered home"
    :exposed(factor) => factor.label
    :frost_guard => "Frost guard while unheated"
    :unexplained => "Unexplained"
    :assumed => "No reading, so set to the average"
    :fractions => "Fractions of a won"
    :rounding => "Rounded down to ₩10"
  }
}

table factor_phrase(factor: Factor) -> Str {
  :corner      => "a corner wall"
  :roof        => "a roof overhead"
  :cold_floor  => "the ground or a passage below"
  :faces_west  => "facing west"
  :faces_east  => "facing east"
  :cold_beside => "an unheated home next door"
  :cold_above  => "an unheated home above"
  :cold_below  => "an unheated home below"
}

// As in "a corner wall, a roof overhead and facing west".
pub fn factor_list(factors: [Factor]) -> Text {
  phrases = factors.map(factor => Text(factor_phrase(factor)))
  if phrases.size < 2 { return phrases.join("") }
  "{phrases[..phrases.size - 1].join(", ")} and {phrases[phrases.size - 1]}"
}

pub fn month_list(months: [Month]) -> Text { months.map(month => month.short).join(", ") }

// As in "in the west wing, on floors 3 to 9, with an excess of +12% or more".
pub fn describe(selected: Selection) -> Text {
  var parts = List<Text>()
  if selected.wing is some(wing) { parts.push("in the {wing.name} wing") }
  if selected.floors != (Floors {}) {
    parts.push("on {floors(selected.floors.bottom, selected.floors.top)}")
  }

  if selected.band.is_brushed() { parts.push(describe_band(selected.band)) }
  parts.join(", ")
}

pub fn floors(bottom: Int, top: Int) -> Text {
  if bottom == top { "floor {bottom}" } else { "floors {bottom} to {top}" }
}

fn describe_band(band: Band) -> Text {
  if band.from == band.below { return "in an empty range of excess" }
  (least, most) = (percent(band.from), percent(band.below - 1))
  if band.below == selection.highest_excess { return "with an excess of {least} or more" }
  if band.from == selection.lowest_excess { return "with an excess of {most} or less" }
  "with an excess of {least} to {most}"
}

// What a home's window stands for, as in "1203: ₩98,700".
pub fn window_label(lens: Lens, report: Report) -> Text {
  number = report.home.number()
  var parts = List<Text>()
  match lens.window(report) {
    :figure(value) => parts.push(full_measure(lens, value))
    :unheated => return "{number}: unheated"
    :failed_meter => if report.unheated_months == 0 { return "{number}: failed meter" }
  }

  if report.unheated_months > 0 {
    parts.push("unheated for {report.unheated_months.with_noun("month", "months")}")
  }

  if report.failed_months > 0 {
    parts.push("no reading for {report.failed_months.with_noun("month", "months")}")
  }

  "{number}: {parts.join(", ")}"
}

expect [won(1200), won(-7), signed_won(1200), signed_won(0)] == ["₩1,200", "−₩7", "+₩1,200", "₩0"]
expect abbreviated_measure(:billed, 98_600.0) == "₩99k"
expect abbreviated_measure(:unexplained, -20.0) == "−20%"

expect [950.0, 1000.0, 1050.0, 1100.0].map(value => abbreviated_measure(:billed, value, gap: 50.0))
  == ["₩950", "₩1.0k", "₩1,050", "₩1.1k"]
