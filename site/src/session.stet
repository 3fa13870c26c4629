// The game that's on the page. Only this file can change it, so it holds nothing but the three
// changes: a flop, an undo and the start of a night. Each is kept in the browser as it's made.
import ./game { Game }
import ./grid { Square }
import ./nightstand
import ./puzzle { Puzzle }
import ./scorebook
import ./turn { Turn, flop_onto }

pub var game = opening_game()

fn opening_game() -> Game {
  nightstand.reopen() else Game(:fortnight(scorebook.scores.first_unwon() else 0))
}

pub fn flop(square: Square) -> Turn? {
  spec was = old @game
  claim result == flop_onto(was.bed, square)
  claim match result {
    some(turn) =>
      @game.puzzle == was.puzzle and @game.bed == turn.after() and @game.flops == was.flops + [square]
    none => @game == was
  }

  var next = copy @game
  turn = try next.flop(square)
  change_to(next)
  turn
}

// Returns false if there's no flop to take back.
pub fn take_back() -> Bool {
  spec was = old @game
  claim result == not was.flops.is_empty()
  claim @game.puzzle == was.puzzle and @game.flops == was.flops[..max(0, was.flops.size - 1)]

  var next = copy @game
  if not next.take_back() { return false }
  change_to(next)
  true
}

pub fn start_night(puzzle: Puzzle) {
  claim @game.puzzle == puzzle and @game.flops.is_empty()

  // Restarting a night that has no flops changes nothing, so it leaves another tab's night kept.
  if puzzle != @game.puzzle or not @game.flops.is_empty() { change_to(Game(puzzle)) }
}

fn change_to(next: Game) {
  nightstand.keep(next)
  @game = next
}
