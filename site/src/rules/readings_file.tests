import random
import ./figures { Figures }
import ./helpers { numbered }
import ./made_up

const header = "home,month,kwh,vacant\n"

fn with_every_month(rows: Str) -> Text {
  header + rows + Month.all.map(month => "2205,{month.label},900,no\n").join("")
}

fn refusal(text: Str) -> Text {
  _ = read(text) catch e { return e.reason }
  "accepted"
}

test "what's written is read back the same" {
  records = made_up.winter(3).readings
  expect read(write(records)) == records
}

test "a blank reading and a missing row are both failed meters" {
  records = read(with_every_month("101, JANUARY ,,yes\n,,,\n102,January,25,Yes\n"))
  expect records.status(numbered(101), :january) == :failed_meter
  expect records.status(numbered(102), :january) == :unheated(25)
  expect records.status(numbered(103), :january) == :failed_meter
}

test "a home is vacant only in the months whose rows say yes" {
  records = read(with_every_month("101,December,25,\n101,January,25,yes\n101,February,25,no\n"))
  expect Month.all.filter(month => records.get(numbered(101), month).is_vacant) == [Month.january]
}

test "a spreadsheet's byte order mark, semicolons and capitals are accepted" {
  text = "\u{feff}" + with_every_month("").replace(",", ";").replace("kwh", "kWh")
  expect read(text).status(numbered(2205), :march) == :heated(900)
}

test "a bad row is refused by its line" {
  for (row, problem) in [
    ("106,March,5,no", "this tower has no home 106"),
    ("x,March,5,no", "the home has to be a number such as 1203"),
    ("101,July,5,no", "the month has to be one of October to April"),
    ("101,March,-5,no", "kwh has to be blank, or a whole number from 0 to 99999"),
    ("101,March,5.5,no", "kwh has to be blank, or a whole number from 0 to 99999"),
    ("101,March,5,maybe", "vacant has to be yes or no"),
    ("102,March,5,no", "102 is listed twice for March"),
  ] {
    expect refusal(with_every_month("102,March,7,no\n{row}\n")) == "On line 3, {problem}."
  }
}

test "a file of the wrong shape is refused" {
  expect refusal("") == "The first line has to name the columns home, month, kwh, vacant."
  expect refusal("{header}101,March\n") == "Line 2 isn't a proper CSV row."
}

test "a month is on record if it has a reading above zero, and one such month is enough" {
  rows = "101,April,1,no\n101,October,90,no\n101,November,0,no\n101,March,,yes\n"
  records = read(header + rows)
  expect records.months_on_record() == [Month.october, Month.april]
  expect write(records).lines().size == 1 + 2 * 228
  expect refusal("{header}101,October,90,no\n") == "accepted"
  for empty in ["", "101,November,0,no\n101,March,,yes\n"] {
    expect refusal(header + empty) == "No month has a reading above zero."
  }
}

test "a month whose only readings are of unheated homes isn't said to have none" {
  month = each(Month.all)
  text = with_every_month("").replace("{month.label},900,no", "{month.label},20,yes")
  expect refusal(text) == "No heated home has a reading for {month.label}."
}

const full_header = "home,month,kwh,vacant,celsius,days,standing,price\n"

test "a figure may be on any of its month's rows, and one that isn't given is the usual one" {
  records = read(
    full_header + """
      101,January,900,no,,,,
      102,January,900,no,-2,,5000,
      101,March,900,no,,,,112
      103,January,900,no,-2.0, ,,
      """
  )
  written =
    Month.all.map(month => Figure.all.map(it => records.figures(month).text_of(it)).join(" "))
  expect written[3..6] == ["-2.0 31 5000 97", "1.8 28 4400 97", "5.4 31 4400 112"]
}

test "a figure that differs from an earlier one for its month is refused by its line" {
  expect refusal("{full_header}101,January,900,no,,,,97\n102,January,900,no,,,,98\n")
    == "On line 3, price differs from the 97 that an earlier line gives for January."
}

test "zeros at the end don't make a price differ, but a hundredth of a won does" {
  rows = "{full_header}101,January,900,no,,,,96.5\n102,January,900,no,,,,"
  expect read("{rows}96.50\n").tariff(:january).price == 96.5
  expect refusal("{rows}96.51\n")
    == "On line 3, price differs from the 96.50 that an earlier line gives for January."
}

test "a figure that isn't allowed is refused by its line, even if its month isn't on record" {
  (figure, text) = each(helpers.refused_figures)
  rows = "101,March,900,no,\n101,February,{each("900", "")},no,\"{text}\"\n"
  expect refusal("home,month,kwh,vacant,{figure.name}\n{rows}")
    == "On line 3, {figure.name} has to be {figure.allowed(:february)}."
}

test "a figure may be at its limit, or be written as the page shows it" {
  (figure, text, written) = each(helpers.accepted_figures)
  records = read("home,month,kwh,vacant,{figure.name}\n101,February,900,no,\"{text}\"\n")
  expect records.figures(:february).text_of(figure) == written
}

test "whether a month has a heated home goes by its weather, wherever that's given" {
  text = "{full_header}1006,January,300,yes,,,,\n1007,January,,no,,20,,\n"
  expect read(text).status(numbered(1006), :january) == :heated(300)
  expect refusal(text.replace(",20,", ",31,")) == "No heated home has a reading for January."
}

test "any months and figures are written on every row, and read back the same" (
  chosen: Map<Month, Figures>,
) {
  months = Month.all.filter(month => month == :january or chosen.has(month))
  var records = helpers.only_in(months, helpers.tidy_winter())
  for month, drawn in chosen {
    var own = drawn
    own.weather.days = min(own.weather.days, month.most_days)
    records.set_figures(month, own)
  }

  text = write(records)
  expect read(text) == records
  expect text.lines().size == 1 + 228 * months.size
  expect text.lines().all(line => line.split(',').list()[4..].all(it => not it.is_empty()))
}

test "no text makes it panic" (text: Text) {
  for figure in Figure.all {
    _ = refusal("home,month,kwh,vacant,{figure.name}\n101,March,5,no,{text}")
  }

  _ = refusal(text)
  _ = refusal(header + text)
}

const read_columns: List<(Text, Text)> = [
  ("home", "101"), ("month", "March"), ("kwh", "900"), ("vacant", "no"), ("celsius", "4.0"),
  ("days", "20"), ("standing", "5000"), ("price", "90"),
]

// A file of one row, from each column's name and its cell.
fn file_of(cells: [(Text, Text)]) -> Text {
  "{cells.map(((name, _)) => name).join(",")}\n{cells.map(((_, text)) => text).join(",")}\n"
}

test "other columns change nothing, whatever they're called and wherever they are" (seed: u16) {
  var rng = random.new(seed), cells = read_columns
  names: List<Text> = ["note", "Note", " note ", "", "kwh2", "price (won)", "비고"]
  for _ in 0..rng.between(1, 8) {
    cells.push((names[rng.below(names.size)], "{rng.below(200)}"))
  }

  rng.shuffle(edit cells)
  expect read(file_of(cells)) == read(file_of(read_columns))
}

test "a column that's read can't be named twice, however it's spelled and wherever it is" (
  seed: u16,
) {
  var rng = random.new(seed)
  for (name, text) in read_columns {
    spellings: List<Text> = [name, name.upper_ascii(), " {name} ", "\"{name}\""]
    var cells = read_columns + [(spellings[rng.below(spellings.size)], text)]
    rng.shuffle(edit cells)
    expect refusal(file_of(cells)) == "On line 1, {name} is named twice."
  }
}

test "a row with too few or too many cells is refused by its line, even if they're blank" {
  row = each("101,March,5,no", "101,March,5,no,a,b", ",,", " ")
  expect refusal("home,month,kwh,vacant,note\n\n102,March,5,no,\"a\nb\"\n{row}\n")
    == "Line 5 isn't a proper CSV row."
}
