import ./helpers { numbered }
import ./made_up

const header = "home,month,kwh,vacant\n"

fn with_every_month(rows: Str) -> Text {
  header + rows + Month.all.map(month => "2205,{month.label},900,no\n").join("")
}

fn refusal(text: Str) -> Text {
  _ = read(text) catch e { return e.reason }
  "accepted"
}

test "what's written is read back the same" {
  records = made_up.winter(3).readings
  expect read(write(records)) == records
}

test "a blank reading and a missing row are both failed meters" {
  records = read(with_every_month("101, JANUARY ,,yes\n,,,\n102,January,25,Yes\n"))
  expect records.status(numbered(101), :january) == :failed_meter
  expect records.status(numbered(102), :january) == :unheated(25)
  expect records.status(numbered(103), :january) == :failed_meter
}

test "a home is vacant only in the months whose rows say yes" {
  records = read(with_every_month("101,December,25,\n101,January,25,yes\n101,February,25,no\n"))
  expect Month.all.filter(month => records.get(numbered(101), month).is_vacant) == [Month.january]
}

test "a spreadsheet's byte order mark, semicolons and capitals are accepted" {
  text = "\u{feff}" + with_every_month("").replace(",", ";").replace("kwh", "kWh")
  expect read(text).status(numbered(2205), :march) == :heated(900)
}

test "a bad row is refused by its line" {
  for (row, problem) in [
    ("106,March,5,no", "this tower has no home 106"),
    ("x,March,5,no", "the home has to be a number such as 1203"),
    ("101,July,5,no", "the month has to be one of October to April"),
    ("101,March,-5,no", "kwh has to be blank, or a whole number from 0 to 99999"),
    ("101,March,5.5,no", "kwh has to be blank, or a whole number from 0 to 99999"),
    ("101,March,5,maybe", "vacant has to be yes or no"),
    ("102,March,5,no", "102 is listed twice for March"),
  ] {
    expect refusal(with_every_month("102,March,7,no\n{row}\n")) == "On line 3, {problem}."
  }
}

test "a file of the wrong shape is refused" {
  expect refusal("") == "The first line has to name the columns home, month, kwh, vacant."
  expect refusal("{header}101,March\n") == "Line 2 isn't a proper CSV row."
}

test "a month is on record if it has a reading above zero, and one such month is enough" {
  rows = "101,April,1,no\n101,October,90,no\n101,November,0,no\n101,March,,yes\n"
  records = read(header + rows)
  expect records.months_on_record() == [Month.october, Month.april]
  expect write(records).lines().size == 1 + 2 * 228
  expect refusal("{header}101,October,90,no\n") == "accepted"
  for empty in ["", "101,November,0,no\n101,March,,yes\n"] {
    expect refusal(header + empty) == "No month has a reading above zero."
  }
}

test "a month whose only readings are of unheated homes isn't said to have none" {
  month = each(Month.all)
  text = with_every_month("").replace("{month.label},900,no", "{month.label},20,yes")
  expect refusal(text) == "No heated home has a reading for {month.label}."
}

test "no text makes it panic" (text: Text) {
  _ = refusal(text)
  _ = refusal(header + text)
}
