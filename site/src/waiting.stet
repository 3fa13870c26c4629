// Which waits are allowed. Pars and hints were worked out with flops on squares, and a wait mustn't
// make them untrue.
import ./bed { Bed }
import ./fairness { idle_square }
import ./puzzle { Puzzle }
import ./search { search_depth, shortest_route }
import ./turn { Flop, Turn, turn_of }

// What a flop does to the bed, once `made` others have been made on this night.
pub fn allowed_turn(puzzle: Puzzle, made: Int, bed: Bed, flop: Flop) -> Turn? {
  turn = try turn_of(bed, flop)
  if flop == :wait and is_shortcut(puzzle, made, turn) { none } else { turn }
}

fn is_shortcut(puzzle: Puzzle, made: Int, wait: Turn) -> Bool {
  // A flop there does just the same. Nearly every bed has such a square, and needs no search.
  if idle_square(wait.before) is not none { return false }

  // No win at par on a dealt night starts by touching nobody.
  if made == 0 and puzzle is :dealt(_) and wins_within(wait.after(), puzzle.par() - 1) {
    return true
  }

  // A hint names a square, so some square has to be as quick.
  for flops in 1..=search_depth {
    if wins_within(wait.after(), flops - 1) and not wins_within(wait.before, flops) { return true }
  }

  false
}

fn wins_within(bed: Bed, flops: Int) -> Bool {
  bed.outcome() == :settled or shortest_route(bed, flops) is not none
}
