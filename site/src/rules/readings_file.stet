// The records as a CSV file, with a row for each home in each month:
//
//     home,month,kwh,vacant,celsius,days,standing,price
//     1203,January,1042,no,-3.4,31,4400,97
//
// The last four columns are the month's figures, and are optional.
import csv
import ./figures { Figure }
import ./readings { Kwh, Reading, Readings }
import ./season { Month }
import ./tower { Home }

const required_columns: List<Text> = ["home", "month", "kwh", "vacant"]
const all_columns = required_columns + Figure.all.map(figure => Text(figure.name))

// The reason is a sentence for whoever chose the file.
pub data Unreadable { reason: Text }

pub fn write(records: Readings) -> Text {
  var out = csv.Writer.for_programs(',')
  out.write_row(all_columns)
  for month in records.months_on_record() {
    figure_cells = Figure.all.map(figure => records.figures(month).text_of(figure))
    for home in tower.homes {
      reading = records.get(home, month)
      kwh = reading.kwh.map(used => "{used}") else ""
      vacant = if reading.is_vacant { "yes" } else { "no" }
      var cells: List<Text> = ["{home.number()}", month.label, kwh, vacant]
      cells.extend(figure_cells)
      out.write_row(cells)
    }
  }

  out.take_text()
}

pub fn read(text: Str) -> Readings {
  records = read_rows(text) catch csv.ParseError(e) { fail improper_row(e.line) }

  months = records.months_on_record()
  if months.is_empty() {
    fail Unreadable { reason: "No month has a reading above zero." }
  }

  // Nothing could be expected of any home in such a month.
  if months.first_where(month => records.heated_uses(month).is_empty()) is some(month) {
    fail Unreadable { reason: "No heated home has a reading for {month.label}." }
  }

  records
}

// `names` are from the first line, and there's a cell for each.
data Row { line: Int, names: [Text], cells: [Text] }

// It's trimmed, and is blank if the file doesn't have that column.
fn Row.cell(self, column: Str) -> Str {
  at = @names.find_where(name => name == column) else return ""
  @cells[at].trim()
}

// `csv.named_reader` would refuse any name that's repeated, even that of a column that's ignored.
fn read_names(edit rows: csv.Reader) -> List<Text> {
  names: List<Text> = if rows.next() { rows.row.map(name => name.trim().lower_ascii()) } else { [] }
  for column in all_columns {
    if names.count(name => name == column) > 1 {
      fail Unreadable { reason: "On line {rows.line}, {column} is named twice." }
    }
  }

  if not required_columns.all(column => names.has(column)) {
    fail Unreadable {
      reason: "The first line has to name the columns {required_columns.join(", ")}.",
    }
  }

  names
}

fn read_rows(text: Str) -> Readings {
  var rows = csv.reader(text, csv.guess_separator(text))
  names = read_names(edit rows)
  var records = Readings(), given = Set<(Month, Figure)>()
  while rows.next() {
    if rows.row.size != names.size { fail improper_row(rows.line) }
    if rows.row.all(cell => cell.is_blank()) { continue }
    row = Row { line: rows.line, names, cells: rows.row }
    (home, month) = (read_home(row), read_month(row))
    if records.has(home, month) {
      fail on_line(row, "{home.number()} is listed twice for {month.label}")
    }

    records.set(home, month, Reading { kwh: read_kwh(row), is_vacant: read_vacant(row) })
    read_figures(row, month, edit records, edit given)
  }

  records
}

// `given` has the figures that earlier rows gave.
fn read_figures(row: Row, month: Month, edit records: Readings, edit given: Set<(Month, Figure)>) {
  for figure in Figure.all {
    text = row.cell(figure.name)
    if text.is_empty() { continue }
    earlier = records.figures(month)
    next = earlier.changed(month, figure, text)
      else fail on_line(row, "{figure.name} has to be {figure.allowed(month)}")
    if given.has((month, figure)) and next != earlier {
      fail on_line(
        row,
        "{figure.name} differs from the {earlier.text_of(figure)} that an earlier line gives for {month.label}",
      )
    }

    _ = given.add((month, figure))
    records.set_figures(month, next)
  }
}

fn improper_row(line: Int) -> Unreadable {
  Unreadable { reason: "Line {line} isn't a proper CSV row." }
}

fn on_line(row: Row, problem: Str) -> Unreadable {
  Unreadable { reason: "On line {row.line}, {problem}." }
}

fn read_home(row: Row) -> Home {
  number =
    row.cell("home").to_int() else fail on_line(row, "the home has to be a number such as 1203")
  tower.home_numbered(number) else fail on_line(row, "this tower has no home {number}")
}

fn read_month(row: Row) -> Month {
  Month.from_name(row.cell("month").lower_ascii())
    else fail on_line(row, "the month has to be one of October to April")
}

fn read_kwh(row: Row) -> Kwh? {
  text = row.cell("kwh")
  if text.is_empty() { return none }
  problem = on_line(row, "kwh has to be blank, or a whole number from 0 to 99999")
  number = text.to_int() else fail problem
  kwh = Kwh.of(number) else fail problem
  kwh
}

fn read_vacant(row: Row) -> Bool {
  match row.cell("vacant").lower_ascii() {
    "yes" => true
    "no" | "" => false
    else => fail on_line(row, "vacant has to be yes or no")
  }
}
