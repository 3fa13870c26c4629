import ./bed { Bed }
import ./game { Game, Win, waits_hide_no_win }
import ./grid { Square }
import ./search { can_win, is_won_by, search_depth, shortest_route }
import ./turn { Flop, flop_onto }

// `flops_to_win` includes the flop that's suggested.
pub type Hint = flop(square: Square, flops_to_win: Int) | go_back(flops: Int)

// Follows the rest of the night's own solution if that wins from here, whichever flops came first.
// Otherwise it looks for a short way to win, and failing that, sends the player back to where they
// left the solution.
pub fn hint_for(game: Game) -> Hint {
  require game.bed.outcome() != :settled

  // Nobody is sent back from a bed that four flops can win.
  claim if result is :go_back(_) { not can_win(game.bed, 4) }

  solution = game.puzzle.route()
  if game.flops.size < solution.size {
    rest = solution[game.flops.size..]
    if is_won_by(game.bed, rest) { return :flop(rest[0], rest.size) }
  }

  if shortest_route(game.bed, search_depth) is some(route) { return :flop(route[0], route.size) }

  planned = solution.map(square => Flop.onto(square))
  var shared = 0
  while shared < game.flops.size and planned.get(shared) == game.flops[shared] { shared += 1 }
  :go_back(game.flops.size - shared)
}

// Nor is anyone sent back who could win in four with the help of a wait.
pub proof fn misses_no_win(game: Game, win: Win) {
  require game.bed.outcome() != :settled, 0 <= win.game.flops.size - game.flops.size <= 4
  require win.game.puzzle == game.puzzle, win.game.flops[..game.flops.size] == game.flops
  claim hint_for(game) is not :go_back(_)

  waits_hide_no_win(game, win, 4)
}
