import ./game { Game }
import ./grid { Square }
import ./search { shortest_route }

// Searching any deeper would keep the page waiting for seconds.
const search_depth = 3

// `flops_to_win` includes the flop that's suggested.
pub type Hint = flop(square: Square, flops_to_win: Int) | go_back(flops: Int)

// Follows the night's own solution while the player is on it. Otherwise it looks for a short way to
// win, and failing that, sends them back to where they left the solution.
pub fn hint_for(game: Game) -> Hint {
  require game.bed.outcome() != :settled

  solution = game.night().route()
  var shared = 0
  while shared < game.flops.size and solution.get(shared) == game.flops[shared] { shared += 1 }
  if shared == game.flops.size { return :flop(solution[shared], solution.size - shared) }

  route = shortest_route(game.bed, search_depth) else return :go_back(game.flops.size - shared)
  :flop(route[0], route.size)
}
