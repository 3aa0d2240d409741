// The grid that an artist ticks squares on, with a pointer or the keys. It only says which squares
// were touched, and its parent decides what that does.
import ../../share/picture { Allowance, moved, Picture }
import ./brush
import ./pixels { outline }

// A stroke is an `on.press`, any number of `on.trace`, and an `on.release`. While retouching, the
// squares that have been changed are marked.
pub view Grid(
  picture: Picture,
  allowance: Allowance?,
  on.press: Int,
  on.trace: List<Int>,
  on.release,
) {
  var cursor = 0
  var pointer_id: Int? = none  // A second finger is ignored.
  live side = picture.side

  fn square_at(event: PointerEvent) -> Int {
    column = (event.x * F64(@side) / event.width).floor().to_int_clamped(0, @side - 1)
    row = (event.y * F64(@side) / event.height).floor().to_int_clamped(0, @side - 1)
    row * @side + column
  }

  fn put_down(event: PointerEvent) {
    if event.button != 0 or @pointer_id is not none { return }
    (@pointer_id, @cursor) = (event.id, square_at(event))
    on.press(@cursor)
  }

  fn move(event: PointerEvent) {
    if @pointer_id is some(id) and id != event.id { return }
    from = replace(edit @cursor, square_at(event))
    if @pointer_id is not none and from != @cursor { on.trace(brush.line(@side, from, @cursor)) }
  }

  fn lift(event: PointerEvent) {
    if @pointer_id != event.id { return }
    @pointer_id = none
    on.release()
  }

  fn step(across: Int, down: Int) { @cursor = moved(@side, @cursor, across, down) }

  <div class="frame">
    <svg
      viewBox="0 0 {@side} {@side}"
      role="application"
      aria-label="Your grid"
      aria-description="The arrow keys move, and Space ticks a square."
      tabindex="0"
      on.pointerdown={put_down(event)}
      on.pointermove={move(event)}
      on.pointerup={lift(event)}
      on.pointercancel={lift(event)}
      on.keydown.left.prevent={step(-1, 0)}
      on.keydown.right.prevent={step(1, 0)}
      on.keydown.up.prevent={step(0, -1)}
      on.keydown.down.prevent={step(0, 1)}
      on.keydown.space.prevent={
        on.press(@cursor)
        on.release()
      }
    >
      <path class="ink" d={outline(picture)}/>
      <path class="lines" d={ruled_lines(@side)}/>
      if allowance is some(limit) {
        for at, square in picture.squares if limit.original.squares.get(at) != square key at {
          <circle class="changed" cx={F64(at % @side) + 0.5} cy={F64(at / @side) + 0.5} r="0.16"/>
        }
      }
      <rect class="cursor" x={@cursor % @side} y={@cursor / @side} width="1" height="1"/>
    </svg>
    <p class="sr-only" aria-live="polite">
      "Row {@cursor / @side + 1}, column {@cursor % @side + 1}, "
      if picture.squares.get(@cursor) == true { "black" } else { "white" }
    </p>
  </div>
}

fn ruled_lines(side: Int) -> Text {
  var path = ""
  for at in 1..side { path.add("M{at} 0v{side}M0 {at}h{side}") }
  path
}
