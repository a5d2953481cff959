fn statement_of(items: [(Cause, Int)]) -> Statement {
  var statement = Statement()
  for (cause, won) in items { statement.add(cause, won) }
  statement
}

test "items are listed in order, and only some count as expected" {
  statement =
    statement_of([(:rounding, -3), (:exposed(:roof), 40), (:sheltered, 500), (:assumed, 0)])
  expect statement.items().map(item => item.won) == [500, 40, -3]
  expect statement.expected() == 540 and statement.billed == 537
}

test "sums and gaps go cause by cause" (first: List<(Cause, i32)>, second: List<(Cause, i32)>) {
  a = statement_of(first.map(((cause, won)) => (cause, Int(won))))
  b = statement_of(second.map(((cause, won)) => (cause, Int(won))))
  var total = copy a
  total.add_all(b)
  for (cause, _) in first + second {
    expect total.amount(cause) == a.amount(cause) + b.amount(cause)
    expect a.minus(b).amount(cause) == a.amount(cause) - b.amount(cause)
  }
}
