import widgets/toasts
import widgets/tooltips
import ./dashboard
import ./rules/tower
import ./views/controls { Legend, LensPicker, PeriodPicker }
import ./views/facade { Facade }
import ./views/home_panel { HomePanel }
import ./views/sources { SourceButtons }
import ./views/wording

view Page() {
  <div class="page dark">
    <header class="masthead">
      <hgroup>
        <h1>"Warmed by the Neighbors"</h1>
        <Headline/>
      </hgroup>
    </header>
    <div class="toolbar"><PeriodPicker/><SourceButtons/></div>
    <main class="board">
      <section class="scene" aria-label="The tower">
        <header><LensPicker/><Legend/></header>
        <Facade/>
      </section>
      <HomePanel/>
    </main>
    <tooltips.Tooltips/>
    <toasts.ToastList/>
  </div>
}

view Headline() {
  live bills = dashboard.reports.filter(it => it.is_complete()).map(it => it.statement.billed)

  <p id="headline">
    "A Seoul tower has {tower.homes.size} identical homes."
    if @bills.min() is some(lowest) and @bills.max() is some(highest) {
      " Heating one {wording.during(dashboard.period)} cost anything from "
      <strong>{wording.won(lowest)}</strong>
      " to "
      <strong>{wording.won(highest)}</strong>
      ". Why?"
    }
  </p>
}
