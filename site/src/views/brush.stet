// An invisible area over a chart's bars or rows, which is dragged across to select some of them.
import ../dashboard
import ../rules/selection { Selection }

// The first and last of the cells that are covered, counting from the left or from the top.
pub data Stretch { first: Int, last: Int }

data Drag { pointer: Int, start: Int, before: Selection }

pub view Brush(cells: Int, is_vertical: Bool = false, on.brush: Stretch, ...rect) {
  var drag: Drag? = none

  fn cell_at(pointer: PointerEvent) -> Int {
    share = if is_vertical { pointer.y / pointer.height } else { pointer.x / pointer.width }
    (share * F64(cells)).floor().to_int_clamped(0, cells - 1)
  }

  fn begin(pointer: PointerEvent) {
    is_second_finger = @drag is some(held) and held.pointer != pointer.id
    if pointer.button != 0 or is_second_finger { return }
    @drag = Drag { pointer: pointer.id, start: cell_at(pointer), before: dashboard.selection }
    extend(pointer)
  }

  fn extend(pointer: PointerEvent) {
    held = @drag else return
    if held.pointer != pointer.id { return }
    cell = cell_at(pointer)
    on.brush(Stretch { first: min(held.start, cell), last: max(held.start, cell) })
  }

  fn finish(pointer: PointerEvent) {
    if @drag?.pointer == pointer.id { @drag = none }
  }

  // The browser cancels a touch that turns out to be a scroll, which shouldn't select anything.
  fn cancel(pointer: PointerEvent) {
    if @drag is some(held) and held.pointer == pointer.id { dashboard.select(held.before) }
    finish(pointer)
  }

  <rect
    class="brush"
    on.pointerdown={begin(event)}
    on.pointermove={extend(event)}
    on.pointerup={finish(event)}
    on.pointercancel={cancel(event)}
    ...
  />
}
