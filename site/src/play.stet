// The state of the night that's being played, and what the player can do to it.
import extra/undo
import ./game { Game }
import ./grid { Square }
import ./playback
import ./replay
import ./words

pub var game = Game(0)
var history = undo.History<Game>.new()

// What has just happened, in words.
pub var news = ""

pub live can_undo = @history.can_undo()

// The panel follows the picture, so that it doesn't give away how a flop ends.
pub live shown_bed = match playback.playing {
  some(playing) => replay.bed_during(playing.turn, playing.beat)
  none => @game.bed
}

// A press while the bed is still moving only hurries it along.
pub fn flop(square: Square) {
  if playback.playing is not none {
    playback.skip()
    return
  }

  if @game.bed.outcome() != :unsettled { return }
  if @game.bed.sleeper_at(square) is some(sleeper) {
    @news = "That's {sleeper.who.label}! Flop onto an empty square."
    return
  }

  before = @game
  turn = @game.flop(square) else return
  @history.record(before)
  @news = words.describe_turn(turn)
  playback.start(turn)
}

pub fn take_back() {
  playback.skip()
  if @history.undo(edit @game) { @news = "That flop never happened." }
}

pub fn start_night(index: Int) {
  playback.skip()
  @game = Game(index)
  @history.clear()
  @news = ""
}

pub fn restart() { start_night(@game.index) }
