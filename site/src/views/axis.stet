// An axis with round ticks, which covers some values, and the spacing of labels along one.
import ../rules/lens { Lens, Span }
import ../rules/survey { Report }
import ./wording

pub data Axis { span: Span, ticks: List<F64> }

// It has about `count` ticks, and never more.
pub fn Axis.new(values: [F64], count: Int) -> Axis {
  span = Span.around(values)
  step = round_step((span.high - span.low) / F64(count))
  first = (span.low / step).ceil().to_int_clamped()
  last = (span.high / step).floor().to_int_clamped()
  Axis { span, ticks: List.filled_by(max(last - first + 1, 0), at => F64(first + at) * step) }
}

// The first of 1, 2, 5, 10, 20 and so on that's more than `rough`.
fn round_step(rough: F64) -> F64 {
  var power = 1.0
  while power * 5.0 <= rough { power *= 10.0 }
  power * ([1.0, 2.0].first_where(digit => digit * power > rough) else 5.0)
}

// The pixel for a value, on an axis that's drawn between these two.
pub fn Axis.place(self, value: F64, from: Int, to: Int) -> F64 {
  (F64(from) + F64(to - from) * @span.fraction(value)).round_to(1)
}

pub fn Axis.label(self, lens: Lens, tick: F64) -> Text {
  gap: F64? = if @ticks is [first, second, ..] { second - first } else { none }
  wording.abbreviated_measure(lens, tick, gap: gap)
}

// Billed and expected share an axis, so that only the dots move when one replaces the other.
pub fn axis_for(lens: Lens, reports: [Report]) -> Axis {
  if lens == :unexplained { return Axis(lens.measures(reports) + [-25.0, 25.0], 4) }
  Axis(Lens.billed.measures(reports) + Lens.expected.measures(reports), 4)
}

// Moves places on an axis, in order, so that each is `gap` after the last and none is past `end`.
pub fn keep_apart(wanted: [Int], gap: Size, end: Int) -> List<Int> {
  claim result.size == wanted.size
  claim every at in 1..result.size { result[at] - result[at - 1] >= gap }
  claim every place in result { place <= end }

  // If there's room for them all, none is pushed off the start.
  claim every at in 0..result.size { result[at] >= min(wanted[0], end - (wanted.size - 1) * gap) }

  var places = List<Int>()
  for at, place in wanted {
    earliest = places.last().map(last => last + gap) else place
    latest = end - (wanted.size - 1 - at) * gap
    places.push(min(max(place, earliest), latest))
  }

  places
}

expect Axis([75_500.0, 180_260.0], 4).ticks == [100_000.0, 150_000.0]
expect Axis([-25.0, 36.0], 4).ticks == [-20.0, 0.0, 20.0]
expect Axis([7.0], 4).ticks == [7.0] and Axis([10.0, 30.0], 4).place(15.0, 100, 0) == 75.0
