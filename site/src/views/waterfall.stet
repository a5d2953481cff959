// A statement as a list of amounts, each with a bar that starts where the last one ended.
import ../rules/lens { Span }
import ../rules/statement { Cause, Item, Statement }
import ./wording

data Step { key label: Text, amount: Text, from: Int, to: Int, tone: Literal }

fn tone_of(item: Item) -> Literal {
  match item.cause {
    :exposed(factor) => if factor.is_neighbor() { "neighbor" } else { "position" }
    :unexplained => if item.won > 0 { "excess" } else { "saving" }
    else => "basic"
  }
}

fn steps_from(start: Int, items: [Item]) -> List<Step> {
  var steps = List<Step>(), from = start
  for item in items {
    (label, amount) = (wording.cause_label(item.cause), wording.signed_won(item.won))
    steps.push(Step { label, amount, from, to: from + item.won, tone: tone_of(item) })
    from += item.won
  }

  steps
}

fn total_step(label: Str, won: Int) -> Step {
  Step { label, amount: wording.won(won), from: 0, to: won, tone: "total" }
}

fn steps_of(statement: Statement, expected_label: Str, billed_label: Str) -> List<Step> {
  (items, expected) = (statement.items(), statement.expected())
  steps_from(0, items.filter(item => item.cause.is_expected()))
    + [total_step(expected_label, expected)]
    + steps_from(expected, items.filter(item => not item.cause.is_expected()))
    + [total_step(billed_label, statement.billed)]
}

fn span_of(steps: [Step]) -> Span {
  Span.around(steps.flat_map(step => [F64(step.from), F64(step.to)]))
}

pub view Waterfall(statement: Statement, expected_label: Str, billed_label: Str) {
  live steps = steps_of(statement, expected_label, billed_label)
  live span = span_of(@steps)

  <dl class="waterfall">
    for step in @steps {
      left = 100.0 * @span.fraction(F64(min(step.from, step.to)))
      right = 100.0 * @span.fraction(F64(max(step.from, step.to)))
      <div
        class={step.tone}
        style.--left="{left.round_to(1)}%"
        style.--width="{(right - left).round_to(1)}%"
      >
        <dt>{step.label}</dt>
        <dd>{step.amount}</dd>
      </div>
    }
  </dl>
}
