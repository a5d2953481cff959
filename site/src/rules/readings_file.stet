// The records as a CSV file, with a row for each home in each month:
//
//     home,month,kwh,vacant,celsius,days,standing,price
//     1203,January,1042,no,-3.4,31,4400,97
//
// The last four columns are the month's figures, and are optional.
import csv
import ./figures { Figure }
import ./readings { Kwh, Reading, Readings }
import ./season { Month }
import ./tower { Home }

const columns: List<Text> = ["home", "month", "kwh", "vacant"]

// The reason is a sentence for whoever chose the file.
pub data Unreadable { reason: Text }

pub fn write(records: Readings) -> Text {
  var out = csv.Writer.for_programs(',')
  out.write_row(columns + Figure.all.map(figure => Text(figure.name)))
  for month in records.months_on_record() {
    figure_cells = Figure.all.map(figure => records.figures(month).text_of(figure))
    for home in tower.homes {
      reading = records.get(home, month)
      kwh = reading.kwh.map(used => "{used}") else ""
      vacant = if reading.is_vacant { "yes" } else { "no" }
      var cells: List<Text> = ["{home.number()}", month.label, kwh, vacant]
      cells.extend(figure_cells)
      out.write_row(cells)
    }
  }

  out.take_text()
}

pub fn read(text: Str) -> Readings {
  records = read_rows(text) catch csv.ParseError(e) {
    fail Unreadable { reason: "Line {e.line} isn't a proper CSV row." }
  }

  months = records.months_on_record()
  if months.is_empty() {
    fail Unreadable { reason: "No month has a reading above zero." }
  }

  // Nothing could be expected of any home in such a month.
  if months.first_where(month => records.heated_uses(month).is_empty()) is some(month) {
    fail Unreadable { reason: "No heated home has a reading for {month.label}." }
  }

  records
}

fn read_rows(text: Str) -> Readings {
  var rows = csv.named_reader(text, csv.guess_separator(text))
  rows.rename_columns(name => name.trim().lower_ascii())
  if not columns.all(column => rows.names.has(column)) {
    fail Unreadable { reason: "The first line has to name the columns {columns.join(", ")}." }
  }

  var records = Readings(), given = Set<(Month, Figure)>()
  while rows.next() {
    if rows.row.all(text_in_cell => text_in_cell.is_blank()) { continue }
    (home, month) = (read_home(rows), read_month(rows))
    if records.has(home, month) {
      fail on_line(rows, "{home.number()} is listed twice for {month.label}")
    }

    records.set(home, month, Reading { kwh: read_kwh(rows), is_vacant: read_vacant(rows) })
    read_figures(rows, month, edit records, edit given)
  }

  records
}

// `given` has the figures that earlier rows gave.
fn read_figures(
  rows: csv.Reader,
  month: Month,
  edit records: Readings,
  edit given: Set<(Month, Figure)>,
) {
  for figure in Figure.all {
    text = rows.get(figure.name)?.trim() else continue
    if text.is_empty() { continue }
    earlier = records.figures(month)
    next = earlier.changed(month, figure, text)
      else fail on_line(rows, "{figure.name} has to be {figure.allowed(month)}")
    if given.has((month, figure)) and next != earlier {
      fail on_line(
        rows,
        "{figure.name} differs from the {earlier.text_of(figure)} that an earlier line gives for {month.label}",
      )
    }

    _ = given.add((month, figure))
    records.set_figures(month, next)
  }
}

fn on_line(rows: csv.Reader, problem: Str) -> Unreadable {
  Unreadable { reason: "On line {rows.line}, {problem}." }
}

fn cell(rows: csv.Reader, column: Str) -> Text {
  (rows.get(column) else panic("the columns were checked")).trim().lower_ascii()
}

fn read_home(rows: csv.Reader) -> Home {
  number =
    cell(rows, "home").to_int() else fail on_line(rows, "the home has to be a number such as 1203")
  tower.home_numbered(number) else fail on_line(rows, "this tower has no home {number}")
}

fn read_month(rows: csv.Reader) -> Month {
  Month.from_name(cell(rows, "month"))
    else fail on_line(rows, "the month has to be one of October to April")
}

fn read_kwh(rows: csv.Reader) -> Kwh? {
  text = cell(rows, "kwh")
  if text.is_empty() { return none }
  problem = on_line(rows, "kwh has to be blank, or a whole number from 0 to 99999")
  number = text.to_int() else fail problem
  kwh = Kwh.of(number) else fail problem
  kwh
}

fn read_vacant(rows: csv.Reader) -> Bool {
  match cell(rows, "vacant") {
    "yes" => true
    "no" | "" => false
    else => fail on_line(rows, "vacant has to be yes or no")
  }
}
