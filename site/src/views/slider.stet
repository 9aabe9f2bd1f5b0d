// A slider that a scroll can't move. The browser's own jumps to a finger as soon as it lands, so
// this ignores it until the finger has gone sideways without the page starting to scroll.

type Touch = lifted | undecided(x: F64, y: F64, is_sideways: Bool) | dragging | scrolling

pub view RangeInput(amount: Int, on.set: Int, ...input) {
  var touch = Touch.lifted

  fn press(pointer: PointerEvent) {
    is_touch = pointer.touch or pointer.pen
    @touch = if is_touch { :undecided(pointer.client_x, pointer.client_y, false) } else { :lifted }
  }

  fn follow(pointer: PointerEvent) {
    :undecided(x, y, _) = @touch else return
    @touch = :undecided(x, y, (pointer.client_x - x).abs() > (pointer.client_y - y).abs())
  }

  fn slide(to: Int) {
    if @touch is :undecided(_, _, true) { @touch = :dragging }
    if @touch is :lifted | :dragging { on.set(to) }
  }

  // A scroll has no pointer events once it has begun, even for another finger that lands. So only
  // the touch events tell of that finger, and of the scroll's end.
  <input
    type="range"
    value={amount}
    on.input={slide(value)}
    on.pointerdown={press(event)}
    on.pointermove={follow(event)}
    on.pointerup={@touch = :lifted}
    on.pointercancel={@touch = :scrolling}
    on.touchstart={if @touch == :lifted { @touch = :scrolling }}
    on.touchend={@touch = :lifted}
    on.touchcancel={@touch = :lifted}
    ...
  />
}
