// The game that's on the page, and its earlier versions. Only this file can change them, so it
// holds nothing but the three changes: a flop, an undo and the start of a night.
import extra/undo
import ./game { Game }
import ./grid { Square }
import ./scorebook
import ./turn { Turn, flop_onto }

// A history that keeps no steps would have nothing for an undo to bring back.
type History = undo.History<Game> where it.max_steps > 0

pub var game = opening_game()
var history: History = undo.History<Game>.new()

pub live can_undo = @history.can_undo()

fn opening_game() -> Game { Game(scorebook.scores.first_unwon() else 0) }

// The game that an undo would bring back. Only the claims call this.
fn undone(take steps: History, take now: Game) -> Game? {
  if steps.undo(edit now) { now } else { none }
}

pub fn flop(square: Square) -> Turn? {
  spec was = old @game
  claim result == flop_onto(was.bed, square)
  claim match result {
    some(turn) =>
      @game.index == was.index and @game.bed == turn.after() and @game.flops == was.flops + [square]
    none => @game == was and @history == old @history
  }

  claim if result is not none { undone(@history, @game) == was }

  before = @game
  turn = try @game.flop(square)
  @history.record(before)
  turn
}

// Returns false if there's no flop to take back.
pub fn take_back() -> Bool {
  spec was = old @game
  claim result == not was.flops.is_empty()
  claim @game.index == was.index and @game.flops == was.flops[..max(0, was.flops.size - 1)]
  claim match undone(old @history, old @game) {
    some(earlier) => result and @game == earlier
    none => not result and @game == old @game
  }

  @history.undo(edit @game)
}

pub fn start_night(index: Int) {
  claim @game.index == index and @game.flops.is_empty()
  claim undone(@history, @game) is none

  @game = Game(index)
  @history.clear()
}
