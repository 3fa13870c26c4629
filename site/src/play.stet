// The state of the night that's being played, and what the player can do to it.
import extra/undo
import ./game { Game }
import ./grid { Square }
import ./words

pub var game = Game(0)
var history = undo.History<Game>.new()

// What has just happened, in words.
pub var news = ""

pub live can_undo = @history.can_undo()

pub fn flop(square: Square) {
  if @game.bed.outcome() != :unsettled { return }
  if @game.bed.sleeper_at(square) is some(sleeper) {
    @news = "That's {sleeper.who.label}! Flop onto an empty square."
    return
  }

  before = @game
  turn = @game.flop(square) else return
  @history.record(before)
  @news = words.describe_turn(turn)
}

pub fn take_back() {
  if @history.undo(edit @game) { @news = "That flop never happened." }
}

pub fn start_night(index: Int) {
  @game = Game(index)
  @history.clear()
  @news = ""
}

pub fn restart() { start_night(@game.index) }
