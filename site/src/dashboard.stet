// What the manager has open and has chosen. Everything else on the page follows from these.
import ./rules/figures { Celsius, Figure }
import ./rules/inspection { Finding }
import ./rules/lens { Lens }
import ./rules/made_up
import ./rules/readings { Readings }
import ./rules/season { Month, Period }
import ./rules/selection { Selection }
import ./rules/survey { Survey }
import ./rules/tower { Home }

const first_seed = 1

// In the first winter, this home is next to an empty one, so there's something to explain.
const first_home = Home { line: 11, floor: 13 }

pub type Source = made_up(seed: Int) | file(name: Text)

pub var source = Source.made_up(first_seed)
pub var survey = Survey(made_up.winter(first_seed).readings)
pub var period = Period.month(:january)
pub var lens = Lens.billed
pub var selection = Selection {}
pub var chosen = first_home

// The home that the chosen one is being compared with.
pub var pinned: Home? = none

// These are the period's months. There's always one, since the period is always on record.
pub live months = @survey.months_in(@period)

pub live is_whole_winter = @survey.months_on_record == Month.all
pub live monthly_reports = Month.all.map(month => @survey.reports(:month(month)))
pub live reports = @survey.reports(@period)
pub live lit_reports = @reports.filter(report => @selection.has(report))

pub live findings: List<Finding> = if @selection.band.is_brushed() {
  inspection.findings(@reports, @selection)
} else {
  []
}

pub live chosen_report = @survey.report(@chosen, @period)
pub live color_span = @lens.color_span(@reports)

pub fn celsius_in(month: Month) -> Celsius { @survey.readings.weather(month).celsius }

pub fn open_file(name: Str, readings: Readings) {
  @source = :file(name)
  @survey = Survey(readings)
  if @survey.months_in(@period).is_empty() {
    @period = :month(@survey.months_on_record.last() else panic("a file has a month on record"))
  }
}

pub fn make_up_another() {
  seed = if @source is :made_up(last) { last + 1 } else { first_seed }
  @source = :made_up(seed)
  @survey = Survey(made_up.winter(seed).readings)
}

// If this fails, the old figure stays in force.
pub fn change_figure(month: Month, figure: Figure, text: Str) {
  @survey = Survey(@survey.readings.with_figure(month, figure, text))
}

pub fn show_period(next: Period) { @period = next }

pub fn look_through(next: Lens) { @lens = next }

pub fn select(next: Selection) { @selection = next }

pub fn clear_selection() { @selection = Selection {} }

pub fn choose(home: Home) { @chosen = home }

// The explanation may be far up the page, so the focus takes the reader there.
pub fn explain(home: Home) {
  choose(home)
  Window.focus("home-title")
}

pub fn start_comparing() { @pinned = @chosen }

pub fn stop_comparing() { @pinned = none }
