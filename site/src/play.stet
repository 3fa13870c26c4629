// What the player can do to the night that's being played, and what they're told about it.
import ./deal { Deal }
import ./game { Game }
import ./grid { Square }
import ./hints
import ./playback
import ./puzzle { Puzzle }
import ./replay
import ./scorebook
import ./session
import ./turn { Flop, Turn, wait_on }
import ./words

const invitation = "Pick an empty square to flop on. Get every head onto a pillow, "
  + "and leave the space marked YOU empty."

pub live game = session.game
pub live is_making = session.making is not none

// The square that a finger or a pen has tapped once, for as long as the page asks for a second tap.
var tapped: Square? = none

var told = invitation

// What has just happened, in words.
pub live news = if @tapped is some(square) { words.tap_again(square) } else { @told }

pub fn tell(text: Str) {
  @told = text
  @tapped = none
}

// The square that's being pointed at, or Wait.
pub var aim: Flop? = none

// What that flop would do.
pub live forecast = if playback.playing is none and @aim is some(aimed) {
  @game.turn_for(aimed)
} else {
  none
}

pub fn aim_at(target: Flop?) {
  if target?.square() != @tapped { @tapped = none }
  @aim = target
}

// A pen hovers over other places as it's lifted away, and that doesn't undo its first tap.
pub fn point_at(target: Flop, event: PointerEvent) {
  if event.pen { @aim = target } else if not event.touch { aim_at(target) }
}

pub fn point_away(event: PointerEvent) {
  if not event.touch { @aim = @tapped.map(square => Flop.onto(square)) }
}

// The square that the latest hint suggested, until the bed changes.
pub var hinted: Square? = none

pub live can_hint = not @is_making and @game.bed.outcome() != :settled
pub live can_undo = not @is_making and not @game.flops.is_empty()

// Wait can hurry the night's last flop along too, so it doesn't give away how that ends.
pub live can_wait = @is_under_way or playback.playing is not none

// The panel follows the picture, so that it doesn't give away how a flop ends.
pub live shown_bed = match playback.playing {
  some(playing) => replay.bed_during(playing.turn, playing.beat)
  none => @game.bed
}

// So do a dealt night's best stars, though a win is saved at once.
pub live shown_stars = if playback.playing is none { @best_stars } else { @stars_before_flop }

live best_stars = scorebook.scores.stars(@game.puzzle.title(), @game.puzzle.par())
var stars_before_flop = 0

// A finger or a pen looks with its first tap, whatever was showing already.
pub fn tap(square: Square) {
  if @tapped == square { flop(square) } else { try_out(square) }
}

fn try_out(square: Square) {
  claim never uses session.flop

  playback.skip()
  if not @is_under_way { return }
  @aim = :onto(square)
  if @game.bed.sleeper_at(square) is some(sleeper) {
    tell(words.taken_by(sleeper.who))
  } else {
    @told = invitation
    @tapped = square
  }
}

// A press while the bed is still moving only hurries it along.
pub fn flop(square: Square) {
  if playback.playing is not none {
    playback.skip()
    return
  }

  if @game.bed.outcome() != :unsettled { return }
  if @game.bed.sleeper_at(square) is some(sleeper) {
    tell(words.taken_by(sleeper.who))
    return
  }

  if session.flop(:onto(square)) is some(turn) { show(turn) }
}

pub fn wait() {
  if playback.playing is not none {
    playback.skip()
    return
  }

  if not @is_under_way { return }
  match session.flop(:wait) {
    some(turn) => show(turn)
    none => tell(if wait_on(@game.bed) is none { words.nobody_would_roll } else { words.shortcut })
  }
}

fn show(turn: Turn) {
  @hinted = none
  @aim = none
  tell(words.describe_turn(turn))
  @stars_before_flop = @best_stars
  scorebook.save_if_won(@game)
  playback.start(turn)
}

pub fn take_back() {
  if not session.take_back() { return }
  playback.skip()
  @hinted = none
  tell("That flop never happened.")
}

pub fn give_hint() {
  // A hint is asked for by a key or a button too, so app.stet's claims would allow these.
  claim never uses session.flop
  claim never uses session.take_back
  claim never uses session.start_night
  claim never uses session.start_dealt

  if not @can_hint { return }
  playback.skip()
  hint = hints.hint_for(@game)
  @hinted = if hint is :flop(square, _) { square } else { none }
  tell(words.describe_hint(hint))
}

pub fn start_night(puzzle: Puzzle) {
  forget_the_night()
  session.start_night(puzzle)
}

pub fn start_dealt(deal: Deal) {
  forget_the_night()
  session.start_dealt(deal)
}

fn forget_the_night() {
  playback.skip()
  @hinted = none
  @aim = none
  tell(invitation)
}

pub fn restart() {
  if not @is_making { start_night(@game.puzzle) }
}

live is_under_way = not @is_making and @game.bed.outcome() == :unsettled

// Choosing the night that you're on goes on with it, unless it's won.
pub fn choose_night(puzzle: Puzzle) {
  spec was = old @game
  spec goes_on = not (old @is_making) and was.puzzle == puzzle and was.win() is none
  claim @game == if goes_on { was } else { Game(puzzle) }

  if not @is_making and puzzle == @game.puzzle and @game.bed.outcome() != :settled {
    session.keep_again()
  } else {
    start_night(puzzle)
  }
}

pub fn choose_dealt(deal: Deal) {
  spec was = old @game
  spec goes_on = not (old @is_making) and was.puzzle.deal() == deal and was.win() is none
  claim if goes_on { @game == was }

  if session.making == deal { return }
  if not @is_making and @game.puzzle.deal() == deal {
    choose_night(@game.puzzle)
  } else {
    start_dealt(deal)
  }
}
