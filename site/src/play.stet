// The player's moves: looking at a square, flopping, waiting and taking a flop back.
import ./aim
import ./grid { Square }
import ./hinting
import ./news
import ./playback
import ./scorebook
import ./session
import ./shown
import ./turn { Flop, Turn, wait_on }
import ./words

pub live can_undo = not session.is_making and not session.game.flops.is_empty()

// Wait can hurry the night's last flop along too, so it doesn't give away how that ends.
pub live can_wait = session.is_under_way or playback.playing is not none

// A finger or a pen looks with its first tap, whatever was showing already.
pub fn tap(square: Square) {
  if news.tapped == square { flop(square) } else { try_out(square) }
}

fn try_out(square: Square) {
  claim never uses session.flop

  playback.skip()
  if not session.is_under_way { return }
  aim.move_to(:onto(square))
  if session.game.bed.is_free(square) {
    news.ask_for_second_tap(square)
  } else {
    explain_refusal(:onto(square))
  }
}

// These are two, so that app.stet can claim who may call each.
pub fn flop(square: Square) { attempt(:onto(square)) }

pub fn wait() { attempt(:wait) }

// A press while the bed is still moving only hurries it along.
fn attempt(chosen: Flop) {
  if playback.playing is not none {
    playback.skip()
  } else if session.flop(chosen) is some(turn) {
    show(turn)
  } else {
    explain_refusal(chosen)
  }
}

// Once the night is over, its banner is the reason.
fn explain_refusal(refused: Flop) {
  bed = session.game.bed
  if bed.outcome() != :unsettled { return }
  match refused {
    // This is said even if the next bed is being made by the time that the press ends.
    :onto(square) => if bed.sleeper_at(square) is some(it) { news.tell(words.taken_by(it.who)) }
    // W is heard even while Wait is disabled.
    :wait if session.is_making => {}
    :wait => news.tell(if wait_on(bed) is none { words.nobody_would_roll } else { words.shortcut })
  }
}

fn show(turn: Turn) {
  hinting.forget()
  aim.move_to(none)
  news.tell(words.describe_turn(turn))
  shown.hold_stars()
  scorebook.save_if_won(session.game)
  playback.start(turn)
}

pub fn take_back() {
  if not session.take_back() { return }
  playback.skip()
  hinting.forget()
  news.tell("That flop never happened.")
}
