// A bill, split into its causes so that they add up to it exactly. All amounts are whole won.
import ./exposure { Factor }

pub type Cause =
  | standing_charge
  | sheltered  // The heat that a home with no exposure would use.
  | exposed(Factor)
  | frost_guard  // The little heat that an unheated home still uses.
  | unexplained  // Metered heat above or below what's expected.
  | assumed      // With no reading, the step from what's expected to the tower's average.
  | fractions    // What it takes for lines in whole won to round down to the true bill.
  | rounding

// These causes make up the expected bill, and the others take it from there to the real one.
pub fn Cause.is_expected(self) -> Bool {
  self is not :unexplained | :assumed | :fractions | :rounding
}

fn Cause.rank(self) -> Int {
  match self {
    :standing_charge => 0
    :sheltered => 1
    :exposed(factor) => 2 + Int(factor)
    :frost_guard => 100
    :unexplained => 101
    :assumed => 102
    :fractions => 103
    :rounding => 104
  }
}

pub data Item { key cause: Cause, won: Int }

pub type Statement { amounts: Map<Cause, Int> = Map(), pub readonly billed: Int = 0 }
  claim @amounts.values().sum() == @billed

pub fn Statement.new() -> Statement {
  claim result.billed == 0
  claim every cause: Cause { result.amount(cause) == 0 }

  Statement {}
}

pub fn Statement.amount(self, cause: Cause) -> Int { @amounts.get(cause) else 0 }

pub fn Statement.add(edit self, cause: Cause, won: Int) {
  claim @billed == old @billed + won
  claim @amount(cause) == old @amount(cause) + won
  claim every other: Cause { other == cause or @amount(other) == old @amount(other) }

  @amounts.get_or_insert(cause, 0) += won
  @billed += won
}

// The lines to show, in order, leaving out those that come to nothing.
pub fn Statement.items(self) -> List<Item> {
  claim result.sum(item => item.won) == @billed
  claim every item in result { item.won == @amount(item.cause) and item.won != 0 }
  claim result.all_distinct(item => item.cause)
  claim every cause: Cause {
    @amount(cause) == 0 or result.has(Item { cause, won: @amount(cause) })
  }

  var items = @amounts.map((cause, won) => Item { cause, won })
  items.retain(item => item.won != 0)
  items.sort_by(item => item.cause.rank())
  items
}

pub fn Statement.expected(self) -> Int {
  claim result
    == @billed
      - @amount(:unexplained)
      - @amount(:assumed)
      - @amount(:fractions)
      - @amount(:rounding)

  proof sum_of_expected(self, @items())
  @items().filter(item => item.cause.is_expected()).sum(item => item.won)
}

spec fn Statement.amount_among(self, items: [Item], cause: Cause) -> Int {
  if any item in items { item.cause == cause } { @amount(cause) } else { 0 }
}

proof fn sum_of_expected(statement: Statement, items: [Item]) {
  require items.all_distinct(item => item.cause)
  require every item in items { item.won == statement.amount(item.cause) }
  claim items.filter(item => item.cause.is_expected()).sum(item => item.won)
    == items.sum(item => item.won)
      - statement.amount_among(items, :unexplained)
      - statement.amount_among(items, :assumed)
      - statement.amount_among(items, :fractions)
      - statement.amount_among(items, :rounding)

  if items.size > 0 { sum_of_expected(statement, items[..items.size - 1]) }
}

pub fn Statement.add_all(edit self, other: Statement) {
  claim @billed == old @billed + other.billed
  claim every cause: Cause { @amount(cause) == old @amount(cause) + other.amount(cause) }

  items = other.items()
  for at, item in items {
    invariant every cause: Cause {
      @amount(cause) == old @amount(cause) + other.amount_among(items[..at], cause)
    }

    @add(item.cause, item.won)
  }
}

// Explains the gap between two bills, cause by cause.
pub fn Statement.minus(self, other: Statement) -> Statement {
  claim result.billed == @billed - other.billed
  claim every cause: Cause { result.amount(cause) == @amount(cause) - other.amount(cause) }

  var gap = self
  items = other.items()
  for at, item in items {
    invariant gap.billed == @billed - items[..at].sum(done => done.won)
    invariant every cause: Cause {
      gap.amount(cause) == @amount(cause) - other.amount_among(items[..at], cause)
    }

    gap.add(item.cause, -item.won)
  }

  gap
}
