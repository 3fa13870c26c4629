// A clear button lies over each square of the picture, for the pointer, the keyboard and screen
// readers alike.
import ./aim { AimingButton }
import ./grid { Direction, Square }
import ./press
import ./session
import ./surface { Spot, Surface, middle_of, picture_height, picture_width, surface_of }
import ./words

// The one square that Tab stops at. The arrow keys move it.
var cursor = Square { column: 3, row: 2 }

fn move_cursor(direction: Direction) {
  @cursor = @cursor.toward(direction) else return
  take_focus()
}

pub fn take_focus() { Window.focus("square-{@cursor.name()}") }

pub view Squares() {
  live mattress = surface_of(session.game.bed)

  <div
    class="squares"
    role="group"
    aria-label="Squares of the bed"
    on.pointerdown={press.begin_on_squares(event)}
    on.keydown={if not event.repeat { press.begin_on_squares_by_key() }}
    on.pointercancel={press.cancel_on_squares()}
    on.keydown.up.prevent={move_cursor(:up)}
    on.keydown.left.prevent={move_cursor(:left)}
    on.keydown.right.prevent={move_cursor(:right)}
    on.keydown.down.prevent={move_cursor(:down)}
  >
    for square in grid.all_squares() key square.name() {
      <SquareButton square={square} mattress={@mattress}/>
    }
  </div>
}

// A button moves with its square, so that a press lands where it seems to.
view SquareButton(square: Square, mattress: Surface) {
  Spot { x, y } = middle_of(square)
  (top, bottom) = (mattress.point(x, y - 0.5).y, mattress.point(x, y + 0.5).y)
  (left, right) = (mattress.point(x - 0.5, y).x, mattress.point(x + 0.5, y).x)

  <AimingButton
    flop={:onto(square)}
    id="square-{square.name()}"
    class="plain"
    class.taken={not session.game.bed.is_free(square)}
    aria-label={
      if session.is_making {
        square.name()
      } else {
        words.describe_square(session.game.bed, square)
      }
    }
    tabindex={if square == @cursor { 0 } else { -1 }}
    style.left="{100.0 * left / picture_width}%"
    style.width="{100.0 * (right - left) / picture_width}%"
    style.top="{100.0 * top / picture_height}%"
    style.height="{100.0 * (bottom - top) / picture_height}%"
    on.focus={@cursor = square}
    on.click={press.finish_on_square(square, event)}
  />
}
