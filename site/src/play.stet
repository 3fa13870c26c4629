// What the player can do to the night that's being played, and what they're told about it.
import ./deal { Deal }
import ./game { Game }
import ./grid { Square }
import ./hints
import ./playback
import ./puzzle { Puzzle }
import ./replay
import ./scorebook
import ./session
import ./turn { Flop, Turn, wait_on }
import ./words

const invitation = "Pick an empty square to flop on. Get every head onto a pillow, "
  + "and leave the space marked YOU empty."

pub live game = session.game
pub live is_making = session.making is not none

// What has just happened, in words.
pub var news = invitation

pub fn tell(text: Str) { @news = text }

// The square that's being pointed at, or Wait.
pub var aim: Flop? = none

// What that flop would do.
pub live forecast = if playback.playing is none and @aim is some(aimed) {
  @game.turn_for(aimed)
} else {
  none
}

pub fn aim_at(target: Flop?) {
  // A second tap only flops while the aim is still on its square.
  if @aim is some(:onto(was)) and target != @aim and @news == words.tap_again(was) {
    @news = invitation
  }

  @aim = target
}

// The square that the latest hint suggested, until the bed changes.
pub var hinted: Square? = none

pub live can_hint = not @is_making and @game.bed.outcome() != :settled
pub live can_undo = not @is_making and not @game.flops.is_empty()

// Wait can hurry the night's last flop along too, so it doesn't give away how that ends.
pub live can_wait = @is_under_way or playback.playing is not none

// The panel follows the picture, so that it doesn't give away how a flop ends.
pub live shown_bed = match playback.playing {
  some(playing) => replay.bed_during(playing.turn, playing.beat)
  none => @game.bed
}

// So do a dealt night's best stars, though a win is saved at once.
pub live shown_stars = if playback.playing is none { @best_stars } else { @stars_before_flop }

live best_stars = @game.puzzle.deal().map(deal => scorebook.scores.dealt_stars(deal)) else 0
var stars_before_flop = 0

// A finger can't hover, so its first tap only aims.
pub fn try_out(square: Square) {
  playback.skip()
  if @game.bed.outcome() != :unsettled { return }
  @aim = :onto(square)
  if @game.bed.is_free(square) { @news = words.tap_again(square) } else { flop(square) }
}

// A press while the bed is still moving only hurries it along.
pub fn flop(square: Square) {
  if playback.playing is not none {
    playback.skip()
    return
  }

  if @game.bed.outcome() != :unsettled { return }
  if @game.bed.sleeper_at(square) is some(sleeper) {
    @news = "That's {sleeper.who.label}! Flop onto an empty square."
    return
  }

  if session.flop(:onto(square)) is some(turn) { show(turn) }
}

pub fn wait() {
  if playback.playing is not none {
    playback.skip()
    return
  }

  if not @is_under_way { return }
  match session.flop(:wait) {
    some(turn) => show(turn)
    none => @news = if wait_on(@game.bed) is none {
      words.nobody_would_roll
    } else {
      words.shortcut
    }
  }
}

fn show(turn: Turn) {
  @hinted = none
  @aim = none
  @news = words.describe_turn(turn)
  @stars_before_flop = @best_stars
  scorebook.save_if_won(@game)
  playback.start(turn)
}

pub fn take_back() {
  if not session.take_back() { return }
  playback.skip()
  @hinted = none
  @news = "That flop never happened."
}

pub fn give_hint() {
  // A hint is asked for by a key or a button too, so app.stet's claims would allow these.
  claim never uses session.flop
  claim never uses session.take_back
  claim never uses session.start_night
  claim never uses session.start_dealt

  if not @can_hint { return }
  playback.skip()
  hint = hints.hint_for(@game)
  @hinted = if hint is :flop(square, _) { square } else { none }
  @news = words.describe_hint(hint)
}

pub fn start_night(puzzle: Puzzle) {
  forget_the_night()
  session.start_night(puzzle)
}

pub fn start_dealt(deal: Deal) {
  forget_the_night()
  session.start_dealt(deal)
}

fn forget_the_night() {
  playback.skip()
  @hinted = none
  @aim = none
  @news = invitation
}

pub fn restart() {
  if not @is_making { start_night(@game.puzzle) }
}

live is_under_way = not @is_making and @game.bed.outcome() == :unsettled

// Choosing the night that you're on goes on with it, unless it's won.
pub fn choose_night(puzzle: Puzzle) {
  spec was = old @game
  spec goes_on = not (old @is_making) and was.puzzle == puzzle and was.win() is none
  claim @game == if goes_on { was } else { Game(puzzle) }

  if not @is_making and puzzle == @game.puzzle and @game.bed.outcome() != :settled { session.keep_again() } else { start_night(puzzle) }
}

pub fn choose_dealt(deal: Deal) {
  spec was = old @game
  spec goes_on = not (old @is_making) and was.puzzle.deal() == deal and was.win() is none
  claim if goes_on { @game == was }

  if session.making == deal { return }
  if not @is_making and @game.puzzle.deal() == deal {
    choose_night(@game.puzzle)
  } else {
    start_dealt(deal)
  }
}
