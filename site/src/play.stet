// What the player can do to the night that's being played, and what they're told about it.
import ./aim
import ./deal { Deal }
import ./game { Game }
import ./grid { Square }
import ./hints
import ./news
import ./playback
import ./puzzle { Puzzle }
import ./replay
import ./scorebook
import ./session
import ./turn { Flop, Turn, wait_on }
import ./words

// The square that the latest hint suggested, until the bed changes.
pub var hinted: Square? = none

pub live can_hint = not session.is_making and session.game.bed.outcome() != :settled
pub live can_undo = not session.is_making and not session.game.flops.is_empty()

// Wait can hurry the night's last flop along too, so it doesn't give away how that ends.
pub live can_wait = session.is_under_way or playback.playing is not none

// The panel follows the picture, so that it doesn't give away how a flop ends.
pub live shown_bed = match playback.playing {
  some(playing) => replay.bed_during(playing.turn, playing.beat)
  none => session.game.bed
}

// So do a dealt night's best stars, though a win is saved at once.
pub live shown_stars = if playback.playing is none { @best_stars } else { @stars_before_flop }

live best_stars = scorebook.scores.stars(session.game.puzzle.title(), session.game.puzzle.par())
var stars_before_flop = 0

// A finger or a pen looks with its first tap, whatever was showing already.
pub fn tap(square: Square) {
  if news.tapped == square { flop(square) } else { try_out(square) }
}

fn try_out(square: Square) {
  claim never uses session.flop

  playback.skip()
  if not session.is_under_way { return }
  aim.move_to(:onto(square))
  if session.game.bed.sleeper_at(square) is some(sleeper) {
    news.tell(words.taken_by(sleeper.who))
  } else {
    news.ask_for_second_tap(square)
  }
}

// A press while the bed is still moving only hurries it along.
pub fn flop(square: Square) {
  if playback.playing is not none {
    playback.skip()
    return
  }

  if session.game.bed.outcome() != :unsettled { return }
  if session.game.bed.sleeper_at(square) is some(sleeper) {
    news.tell(words.taken_by(sleeper.who))
    return
  }

  if session.flop(:onto(square)) is some(turn) { show(turn) }
}

pub fn wait() {
  if playback.playing is not none {
    playback.skip()
    return
  }

  if not session.is_under_way { return }
  match session.flop(:wait) {
    some(turn) => show(turn)
    none => news.tell(
      if wait_on(session.game.bed) is none { words.nobody_would_roll } else { words.shortcut }
    )
  }
}

fn show(turn: Turn) {
  @hinted = none
  aim.move_to(none)
  news.tell(words.describe_turn(turn))
  @stars_before_flop = @best_stars
  scorebook.save_if_won(session.game)
  playback.start(turn)
}

pub fn take_back() {
  if not session.take_back() { return }
  playback.skip()
  @hinted = none
  news.tell("That flop never happened.")
}

pub fn give_hint() {
  // A hint is asked for by a key or a button too, so app.stet's claims would allow these.
  claim never uses session.flop
  claim never uses session.take_back
  claim never uses session.start_night
  claim never uses session.start_dealt

  if not @can_hint { return }
  playback.skip()
  hint = hints.hint_for(session.game)
  @hinted = if hint is :flop(square, _) { square } else { none }
  news.tell(words.describe_hint(hint))
}

pub fn start_night(puzzle: Puzzle) {
  forget_the_night()
  session.start_night(puzzle)
}

pub fn start_dealt(deal: Deal) {
  forget_the_night()
  session.start_dealt(deal)
}

fn forget_the_night() {
  playback.skip()
  @hinted = none
  aim.move_to(none)
  news.invite()
}

pub fn restart() {
  if not session.is_making { start_night(session.game.puzzle) }
}

// Choosing the night that you're on goes on with it, unless it's won.
pub fn choose_night(puzzle: Puzzle) {
  spec was = old session.game
  spec goes_on = not (old session.is_making) and was.puzzle == puzzle and was.win() is none
  claim session.game == if goes_on { was } else { Game(puzzle) }

  if not session.is_making
      and puzzle == session.game.puzzle
      and session.game.bed.outcome() != :settled {
    session.keep_again()
  } else {
    start_night(puzzle)
  }
}

pub fn choose_dealt(deal: Deal) {
  spec was = old session.game
  spec goes_on = not (old session.is_making) and was.puzzle.deal() == deal and was.win() is none
  claim if goes_on { session.game == was }

  if session.making == deal { return }
  if not session.is_making and session.game.puzzle.deal() == deal {
    choose_night(session.game.puzzle)
  } else {
    start_dealt(deal)
  }
}
