// A press on a square or on Wait, from where it begins to its click. The two end in different ways,
// and each difference is meant.
import ./aim
import ./grid { Square }
import ./play
import ./playback
import ./session

// A press that began while the bed was being made is too early, however late it ends.
type Press = mouse_or_key | tap | too_early

// Each has its own, so that nothing that's done to one disturbs a press on the other.
var on_squares = Press.mouse_or_key
var on_wait = Press.mouse_or_key

pub fn begin_on_squares(event: PointerEvent) { @on_squares = begun(kind_of(event)) }

pub fn begin_on_squares_by_key() { @on_squares = begun(:mouse_or_key) }

pub fn cancel_on_squares() { @on_squares = :mouse_or_key }

pub fn begin_on_wait(event: PointerEvent) { @on_wait = begun(kind_of(event)) }

fn begun(press: Press) -> Press {
  if session.is_making { :too_early } else { press }
}

fn kind_of(event: PointerEvent) -> Press {
  if event.touch or event.pen { :tap } else { :mouse_or_key }
}

// A square takes two taps, and any run of quick clicks on it is one flop.
pub fn finish_on_square(square: Square, click: PointerEvent) {
  match replace(edit @on_squares, :mouse_or_key) {
    // The press gave the square the focus, and with that a forecast.
    :too_early => aim.move_to(none)
    :tap => play.tap(square)
    // Not every browser's click says what made it, and a key or a palm can interrupt a press. So
    // it's a tap if either end says so.
    :mouse_or_key if kind_of(click) == :tap => play.tap(square)
    :mouse_or_key => if click.click_count < 2 { play.flop(square) }
  }
}

// Wait takes one tap. A double click is one wait, but someone who goes on clicking means it.
pub fn finish_on_wait(click: PointerEvent) {
  match replace(edit @on_wait, :mouse_or_key) {
    // A key's click counts none. It's never too early, since a disabled button hears no keys.
    :too_early if click.click_count > 0 => {}
    else => if click.click_count == 2 { playback.skip() } else { play.wait() }
  }
}
