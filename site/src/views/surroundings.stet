// A home in the middle of whatever is above, below and beside it.
import ../dashboard
import ../rules/exposure { unheated_neighbors_in }
import ../rules/season { Month }
import ../rules/tower { Home, Side }
import ./wording

table open_air_label(side: Side) -> Str {
  :left or :right => "Outside wall"
  :above          => "Roof"
  :below          => "Open passage"
}

pub view Surroundings(home: Home) {
  live walls = dashboard.survey.exposure(home, dashboard.months[0]).outside_walls()
  live unheated = unheated_neighbors_in(dashboard.survey.readings, home, dashboard.months).size

  <div class="surroundings" role="group" aria-label="What surrounds it">
    <p id="counts">
      <span>{@walls.with_noun("outside wall", "outside walls")}</span>
      <span>{@unheated.with_noun("unheated neighbor", "unheated neighbors")}</span>
    </p>
    for side in Side.all {
      <div class="side {side.name}">
        match home.beyond(side) {
          :home(neighbor) => <Neighbor home={neighbor}/>
          :stairwell => <span class="stairwell">"Stairwell"</span>
          :ground => <span class="open">"Ground"</span>
          :open_air => <span class="open"><span>{open_air_label(side)}</span></span>
        }
      </div>
    }
  </div>
}

view Neighbor(home: Home) {
  live unheated = dashboard.survey.readings.unheated_months(home, dashboard.months)
  live failed = dashboard.survey.readings.failed_months(home, dashboard.months)

  <button
    class="plain"
    class.unheated={not @unheated.is_empty()}
    class.failed={not @failed.is_empty()}
    on.click={dashboard.choose(home)}
  >
    <b>"{home.number()} "</b>
    if not @unheated.is_empty() { <small>"unheated{in_which(@unheated)}"</small> }
    if not @failed.is_empty() { <small>"failed meter{in_which(@failed)}"</small> }
    if @unheated.is_empty() and @failed.is_empty() { <small>"heated"</small> }
  </button>
}

fn in_which(months: [Month]) -> Text {
  if dashboard.period == :winter { " in {wording.month_list(months)}" } else { "" }
}
