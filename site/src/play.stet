// The player's moves: looking at a square, flopping, waiting and taking a flop back.
import ./aim
import ./grid { Square }
import ./hinting
import ./news
import ./playback
import ./scorebook
import ./session
import ./shown
import ./turn { Flop, Turn, wait_on }
import ./words

pub live can_undo = not session.is_making and not session.game.flops.is_empty()

// Wait can hurry the night's last flop along too, so it doesn't give away how that ends.
pub live can_wait = session.is_under_way or playback.playing is not none

// A finger or a pen looks with its first tap, whatever was showing already.
pub fn tap(square: Square) {
  if news.tapped == square { flop(square) } else { try_out(square) }
}

fn try_out(square: Square) {
  claim never uses session.flop

  playback.skip()
  if not session.is_under_way { return }
  aim.move_to(:onto(square))
  if session.game.bed.sleeper_at(square) is some(sleeper) {
    news.tell(words.taken_by(sleeper.who))
  } else {
    news.ask_for_second_tap(square)
  }
}

// A press while the bed is still moving only hurries it along.
pub fn flop(square: Square) {
  if playback.playing is not none {
    playback.skip()
    return
  }

  if session.game.bed.outcome() != :unsettled { return }
  if session.game.bed.sleeper_at(square) is some(sleeper) {
    news.tell(words.taken_by(sleeper.who))
    return
  }

  if session.flop(:onto(square)) is some(turn) { show(turn) }
}

pub fn wait() {
  if playback.playing is not none {
    playback.skip()
    return
  }

  if not session.is_under_way { return }
  match session.flop(:wait) {
    some(turn) => show(turn)
    none => news.tell(
      if wait_on(session.game.bed) is none { words.nobody_would_roll } else { words.shortcut }
    )
  }
}

fn show(turn: Turn) {
  hinting.forget()
  aim.move_to(none)
  news.tell(words.describe_turn(turn))
  shown.hold_stars()
  scorebook.save_if_won(session.game)
  playback.start(turn)
}

pub fn take_back() {
  if not session.take_back() { return }
  playback.skip()
  hinting.forget()
  news.tell("That flop never happened.")
}
