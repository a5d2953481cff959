// What the manager has open and has chosen. Everything else on the page follows from these.
import ./rules/lens { Lens }
import ./rules/made_up
import ./rules/season { Period }
import ./rules/survey { Survey }

const first_seed = 1

pub var survey = Survey(made_up.winter(first_seed).readings)
pub var period = Period.month(:january)
pub var lens = Lens.billed

pub live reports = @survey.reports(@period)
pub live color_span = @lens.color_span(@reports)

pub fn show_period(next: Period) { @period = next }

pub fn look_through(next: Lens) { @lens = next }
