import widgets/toasts
import widgets/tooltips
import ./dashboard
import ./rules/tower
import ./views/controls { Legend, LensPicker, PeriodPicker, SelectionSummary }
import ./views/excess_chart { ExcessChart }
import ./views/facade { Facade }
import ./views/figures_panel { FiguresPanel }
import ./views/floor_chart { FloorChart, FloorSlider }
import ./views/home_panel { HomePanel }
import ./views/homes_table { HomesTable }
import ./views/method { Method }
import ./views/rates_panel { RatesPanel }
import ./views/runs_panel { RunsPanel }
import ./views/sources { SourceButtons }
import ./views/weather_chart { WeatherChart }
import ./views/wing_chart { WingChart }
import ./views/wording

view Page() {
  <div
    class="page dark"
    on.keydown.escape={if not event.in_text_field { dashboard.clear_selection() }}
  >
    <header class="masthead">
      <hgroup>
        <h1>"Warmed by the Neighbors"</h1>
        <Headline/>
      </hgroup>
    </header>
    <div class="toolbar"><PeriodPicker/><SourceButtons/></div>
    <main class="board">
      <section class="scene" aria-label="The tower">
        <header><LensPicker/><Legend/></header>
        <SelectionSummary/>
        <div class="elevation">
          <Facade/>
          <button class="jump" on.click={Window.focus("home-title")}>
            "Explain the bill of {dashboard.chosen.number()}"
          </button>
          <FloorChart/>
          <WingChart/>
          <FloorSlider/>
        </div>
      </section>
      <HomePanel/>
      <div class="charts"><ExcessChart/><RunsPanel/><WeatherChart/></div>
      <div class="details"><FiguresPanel/><RatesPanel/><Method/></div>
      <HomesTable/>
    </main>
    <tooltips.Tooltips/>
    <toasts.ToastList/>
  </div>
}

view Headline() {
  live bills = dashboard.reports.filter(it => it.is_complete()).map(it => it.statement.billed)

  <p id="headline">
    "A Seoul tower has {tower.homes.size} identical homes."
    if @bills.min() is some(lowest) and @bills.max() is some(highest) {
      " Heating one {wording.during(dashboard.period, dashboard.months)} cost anything from "
      <strong>{wording.won(lowest)}</strong>
      " to "
      <strong>{wording.won(highest)}</strong>
      ". Why?"
    }
  </p>
}
