// The flop that's being considered, and its forecast.
import ./news
import ./playback
import ./session
import ./turn { Flop }

// A square or Wait. Only the three functions below set it, and only `move_to` ends a first tap.
pub var target: Flop? = none

// What that flop would do.
pub live forecast = if playback.playing is none and @target is some(aimed) {
  session.game.turn_for(aimed)
} else {
  none
}

// Aiming anywhere but at the square that was tapped ends that tap.
pub fn move_to(flop: Flop?) {
  if news.tapped is some(square) and flop != :onto(square) { news.invite() }
  @target = flop
}

// A pen hovers over other places as it's lifted away, so it keeps its first tap. A finger can't
// hover, and aims by tapping.
fn point_at(flop: Flop, event: PointerEvent) {
  if event.pen { @target = flop } else if not event.touch { move_to(flop) }
}

// Leaving is no new aim, so a square that's still tapped gets its forecast back.
fn point_away(event: PointerEvent) {
  if not event.touch { @target = news.tapped.map(square => Flop.onto(square)) }
}

// A button that aims at its flop while it has the pointer or the focus.
pub view AimingButton(flop: Flop, children: view(), ...button) {
  <button
    on.focus={move_to(flop)}
    on.blur={if @target == flop { move_to(none) }}
    on.pointermove={point_at(flop, event)}
    on.pointerleave={point_away(event)}
    ...
  >
    children()
  </button>
}
