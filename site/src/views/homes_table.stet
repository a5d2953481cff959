// The lit homes as a table, to search and sort.
import fields
import extra/data_table { DataTable, column }
import ../dashboard
import ../rules/survey { Report }
import ../rules/tower
import ./wording

data Row { home: Int, faces: Text, note: Text, expected: Int, billed: Int, excess: Int? }
Row is fields.Fields

fn row_of(report: Report) -> Row {
  Row {
    home: report.home.number(),
    faces: report.home.wing().label,
    note: note_on(report),
    expected: report.statement.expected(),
    billed: report.statement.billed,
    excess: report.excess,
  }
}

fn note_on(report: Report) -> Text {
  var notes = List<Text>()
  if report.unheated_months > 0 { notes.push("Unheated{how_long(report.unheated_months)}") }
  if report.failed_months > 0 { notes.push("Failed meter{how_long(report.failed_months)}") }
  if dashboard.findings.any(finding => finding.run.has(report.home)) { notes.push("In a run") }
  notes.join(", ")
}

fn how_long(months: Int) -> Text {
  if dashboard.period == :winter { " for {months.with_noun("month", "months")}" } else { "" }
}

fn explain(number: Int) {
  dashboard.explain(tower.home_numbered(number) else panic("each row is a home"))
}

// This has to match the phone layout in site/style.css, which is the only other place that has the
// width. Left to itself, the table would turn to cards a little before that layout begins.
const phone_layout = "(max-width: 760px)"

var is_phone = Window.matches_media(phone_layout)

task follow_the_width {
  loop {
    await Window.wait_for(["resize"])
    @is_phone = Window.matches_media(phone_layout)
  }
}

pub view HomesTable() {
  var query = data_table.Query { page_size: 10 }
  live columns = [
    column("home", "Home"),
    column("faces", "Faces"),
    column("note", "Note"),
    column("expected", "Expected", searchable: false),
    column("billed", "Billed", searchable: false),
    column("excess", "Excess", searchable: false),
  ]
  live table = data_table.table(
    dashboard.lit_reports.map(row_of),
    row => "{row.home}",
    @columns,
    @query,
    default_sort: "-excess",
    on.query: @query = value,
  )

  <section class="panel bills">
    <header>
      <h2>"Bills {wording.during(dashboard.period, dashboard.months)}"</h2>
      <data_table.Search table={@table} label="Find a home"/>
    </header>
    <data_table.Table
      table={@table}
      label="Homes"
      empty="No home is selected."
      class="homes"
      cards={@is_phone}
    >
      view cell(row, field) {
        match field {
          "home" => <button class="link" on.click={explain(row.home)}>"{row.home}"</button>
          "expected" => "{wording.won(row.expected)}"
          "billed" => "{wording.won(row.billed)}"
          "excess" => <span class="percent">"{row.excess.map(wording.percent) else "–"}"</span>
          else => "{@table.cell_text(row, field)}"
        }
      }
    </data_table.Table>
    <data_table.Footer table={@table}/>
  </section>
}
