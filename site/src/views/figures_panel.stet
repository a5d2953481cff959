// The weather and the tariff of each month on record, for the manager to change.
import fields
import extra/data_table { column }
import widgets/toasts
import ../dashboard
import ../rules/figures { Figure }
import ../rules/season { Month }

data Row { month: Month }
Row is fields.Fields

table heading(figure: Figure) -> Str {
  :celsius  => "Outside, °C"
  :days     => "Days of heating"
  :standing => "Standing charge,\u{a0}₩"
  :price    => "Price, ₩/kWh"
}

// A phone's keypad for numbers may have no minus sign.
table keypad(figure: Figure) -> Literal {
  :celsius           => "text"
  :days or :standing => "numeric"
  :price             => "decimal"
}

pub view FiguresPanel() {
  live columns = [column("month", "Month", sortable: false)] + Figure.all.map(
    it => column(it.name, heading(it), sortable: false, numeric: true, has_data: false)
  )
  live table = data_table.table(
    dashboard.survey.months_on_record.map(month => Row { month }),
    row => row.month.name,
    @columns,
  )

  <section class="panel figures">
    <h2>"Weather and tariff"</h2>
    <p class="hint">
      "Type a figure and press Enter, and the whole page follows. The temperature is the month's "
      "mean. Save CSV keeps them with the readings."
    </p>
    <data_table.Table table={@table} label="Figures for each month" cards={false}>
      view cell(row, field) {
        if Figure.from_name(field) is some(figure) {
          <FigureField month={row.month} figure={figure}/>
        } else {
          "{row.month.short}"
        }
      }
    </data_table.Table>
  </section>
}

view FigureField(month: Month, figure: Figure) {
  <input
    aria-label={label_of(month, figure)}
    inputmode={keypad(figure)}
    autocomplete="off"
    value={dashboard.survey.readings.figures(month).text_of(figure)}
    on.change={change(month, figure, value.trim())}
  />
}

fn label_of(month: Month, figure: Figure) -> Text { "{figure.label} in {month.label}" }

fn change(month: Month, figure: Figure, text: Str) {
  dashboard.change_figure(month, figure, text) catch refusal {
    reason = match refusal {
      :not_allowed => "It has to be {figure.allowed(month)}."
      :no_heated_home => "That would leave {month.label} with no heated home."
    }

    toasts.show("{label_of(month, figure)} wasn't changed. {reason}", kind: :error, duration: 15s)
  }
}
