// How the page bills and explains a price with decimals, in whole won.
import test_tabs { css }
import ../rules/helpers { corner_use }
import ../rules/season { Month }
import ./tabs { add_up_statement, csv_of, enter, open_csv, statement_lines, text_of, window }

with test_tabs

const january_price = "Price of a kWh in January"

test "a price with decimals is billed exactly, and explained in whole won" {
  tab = open_csv(csv_of("kwh,vacant,price", [:january], (home, _) => {
    if home.number() == 1206 { "1050,no,96.58" } else { "1000,no,96.58" }
  }))

  tab.click(window(1106))
  expect statement_lines(tab).has("Heat for a sheltered home +₩96,580")
  expect add_up_statement(tab) == 100_980
  tab.click(window(1206))
  expect statement_lines(tab)[2..] == [
    "Expected bill ₩100,980",
    "Unexplained +₩4,829",
    "Rounded down to ₩10 −₩9",
    "Billed ₩105,800",
  ]
  expect text_of(tab, "#verdict").ends_with("5% more than its exposure explains.")
  expect text_of(tab, "#tariff").starts_with("It's ₩4,400 a month and ₩96.58 a kWh, rounded down")
}

test "a bill that comes to a multiple of ₩10 exactly isn't rounded down" {
  tab = open_csv(csv_of("kwh,vacant", [:january], (home, _) => {
    if home.number() == 1206 { "1250,no" } else { "1000,no" }
  }))

  verdict = "It used 1,250 kWh in January, 25% more than its exposure explains."
  tab.click(window(1206))
  expect add_up_statement(tab) == 125_650 and text_of(tab, "#verdict") == verdict
  enter(tab, january_price, "96.32")
  expect statement_lines(tab)[3..] == ["Unexplained +₩24,080", "Billed ₩124,800"]
  expect text_of(tab, "#verdict") == verdict
}

test "the winter adds up months that have different prices with decimals" {
  tab = open_csv(csv_of("kwh,vacant,celsius,days,price", [:december, :january], (home, month) => {
    "{corner_use(home)},no,-2.0,30,{if month == :december { "96.58" } else { "112.5" }}"
  }))

  tab.click(window(1101))
  for (period, corner, bill) in [
    ("December", "+₩19,316", 120_290), ("January", "+₩22,500", 139_400),
    ("All winter", "+₩41,816", 259_690),
  ] {
    tab.click(period)
    expect tab.texts(css(".rates b"))[0] == corner and add_up_statement(tab) == bill
  }

  expect tab.value(january_price) == "112.50"
  expect text_of(tab, "#tariff").contains("In Jan it's ₩4,400 a month and ₩112.50 a kWh.")
}

test "a failed meter and a frost guard are billed at the exact price" {
  tab = open_csv(csv_of("kwh,vacant,price", [:january], (home, _) => match home.number() {
    503 => ",no,96.58"
    1006 => "80,yes,96.58"
    else => "1000,no,96.58"
  }))

  tab.click(window(503))
  expect add_up_statement(tab) == 100_980
  tab.click(window(1006))
  expect statement_lines(tab).has("Frost guard while unheated +₩7,726")
  expect add_up_statement(tab) == 12_120

  // Its frost guard is now ₩7,729.60, which is shown as ₩7,730 but doesn't raise the bill.
  enter(tab, january_price, "96.62")
  expect statement_lines(tab)[2..] == [
    "Expected bill ₩12,130",
    "Fractions of a won −₩1",
    "Rounded down to ₩10 −₩9",
    "Billed ₩12,120",
  ]
}

test "a rate is rounded to the nearest won, as its line is" {
  tab = open_csv(
    csv_of(
      "kwh,vacant,price",
      [:january],
      (home, _) => "{corner_use(home, with_corner: 1210)},no,96.58",
    )
  )
  tab.click(window(1101))
  expect tab.texts(css(".rates b"))[0] == "+₩20,282"
  expect statement_lines(tab)[2..] == [
    "Corner wall +₩20,282",
    "Expected bill ₩121,262",
    "Rounded down to ₩10 −₩2",
    "Billed ₩121,260",
  ]
}

test "the highest readings at the highest price with decimals are billed to the won" {
  tab = open_csv(csv_of("kwh,vacant,standing,price", Month.all, (_, _) => "99999,no,100000,999.99"))
  tab.click("All winter")

  // A month's heat is ₩99,998,000.01.
  expect add_up_statement(tab) == 7 * 100_098_000
}
