// A clear button lies over each square of the picture, for the pointer, the keyboard and screen
// readers alike.
import ./aim
import ./grid { Direction, Square }
import ./play
import ./session
import ./surface { Spot, Surface, middle_of, picture_height, picture_width, surface_of }
import ./words

// The one square that Tab stops at. The arrow keys move it.
var cursor = Square { column: 3, row: 2 }

// A press that began while the bed was being made is too early, however late it ends.
type Press = mouse_or_key | tap | too_early

var press = Press.mouse_or_key

fn begin_press(how: Press) {
  @press = if session.is_making { :too_early } else { how }
}

fn is_tap(event: PointerEvent) -> Bool { event.touch or event.pen }

fn finish_press(square: Square, event: PointerEvent) {
  if @press == :too_early {
    aim.move_to(none)
  } else if @press == :tap or is_tap(event) {
    // Not every browser's click says what made it, and a key or a palm can interrupt a press.
    play.tap(square)
  } else if event.click_count < 2 {
    // A double click is one flop.
    play.flop(square)
  }

  @press = :mouse_or_key
}

fn move_cursor(direction: Direction) {
  @cursor = @cursor.toward(direction) else return
  take_focus()
}

pub fn take_focus() { Window.focus("square-{@cursor.name()}") }

pub view Squares() {
  live mattress = surface_of(session.game.bed)

  <div
    class="squares"
    role="group"
    aria-label="Squares of the bed"
    on.pointerdown={begin_press(if is_tap(event) { :tap } else { :mouse_or_key })}
    on.keydown={if not event.repeat { begin_press(:mouse_or_key) }}
    on.pointercancel={@press = :mouse_or_key}
    on.keydown.up.prevent={move_cursor(:up)}
    on.keydown.left.prevent={move_cursor(:left)}
    on.keydown.right.prevent={move_cursor(:right)}
    on.keydown.down.prevent={move_cursor(:down)}
  >
    for square in grid.all_squares() key square.name() {
      <SquareButton square={square} mattress={@mattress}/>
    }
  </div>
}

// A button moves with its square, so that a press lands where it seems to.
view SquareButton(square: Square, mattress: Surface) {
  Spot { x, y } = middle_of(square)
  (top, bottom) = (mattress.point(x, y - 0.5).y, mattress.point(x, y + 0.5).y)
  (left, right) = (mattress.point(x - 0.5, y).x, mattress.point(x + 0.5, y).x)

  <button
    id="square-{square.name()}"
    class="plain"
    class.taken={not session.game.bed.is_free(square)}
    aria-label={
      if session.is_making {
        square.name()
      } else {
        words.describe_square(session.game.bed, square)
      }
    }
    tabindex={if square == @cursor { 0 } else { -1 }}
    style.left="{100.0 * left / picture_width}%"
    style.width="{100.0 * (right - left) / picture_width}%"
    style.top="{100.0 * top / picture_height}%"
    style.height="{100.0 * (bottom - top) / picture_height}%"
    on.focus={
      @cursor = square
      aim.move_to(:onto(square))
    }
    on.blur={if aim.target == :onto(square) { aim.move_to(none) }}
    on.pointermove={aim.point_at(:onto(square), event)}
    on.pointerleave={aim.point_away(event)}
    on.click={finish_press(square, event)}
  ></button>
}
