// Which waits are allowed. Pars and hints were worked out with flops on squares, and a wait mustn't
// make them untrue.
import ./bed { Bed }
import ./fairness { idle_square, is_beside_nobody, stirs_nobody }
import ./grid { Square }
import ./puzzle { Puzzle }
import ./search { can_win, is_within, search_depth, shortest_route }
import ./turn { Flop, Turn, flop_onto, turn_of, wait_on }

// What a flop does to one of this night's beds, or none if it's refused.
pub fn allowed_turn(puzzle: Puzzle, bed: Bed, flop: Flop) -> Turn? {
  spec is_barred = flop == :wait and wait_on(bed) is some(wait) and breaks_promise(puzzle, wait)
  claim result == if is_barred { none } else { turn_of(bed, flop) }

  turn = try turn_of(bed, flop)
  if flop == :wait and is_shortcut(puzzle, turn) { none } else { turn }
}

// It starts a win at par on a dealt night, or a win in four or fewer that squares can't match.
spec fn breaks_promise(puzzle: Puzzle, wait: Turn) -> Bool {
  starts_at_par = puzzle is :dealt(night)
    and wait.before == night.layout.bed
    and is_within(wait.after(), puzzle.par() - 1)
  starts_at_par or any flops in 1..=4 {
    is_within(wait.after(), flops - 1) and not can_win(wait.before, flops)
  }
}

fn is_shortcut(puzzle: Puzzle, wait: Turn) -> Bool {
  proved require wait_on(wait.before) == wait
  claim result == breaks_promise(puzzle, wait)

  // A flop there does just the same. Nearly every bed has such a square, and needs no search.
  if idle_square(wait.before) is some(idle) {
    proof is_like_idle_flop(wait.before, idle)
    return false
  }

  // No win at par on a dealt night starts by touching nobody.
  is_dealt_start = puzzle is :dealt(_) and wait.before == puzzle.first_bed()
  if is_dealt_start and wins_within(wait.after(), puzzle.par() - 1) { return true }

  // A hint names a square, so some square has to be as quick.
  for flops in 1..=search_depth {
    if wins_within(wait.after(), flops - 1) and not wins_within(wait.before, flops) { return true }
  }

  false
}

fn wins_within(bed: Bed, flops: Int) -> Bool {
  claim result == is_within(bed, flops)

  bed.outcome() == :settled or shortest_route(bed, flops) is not none
}

// A wait ends just as a flop that's beside nobody would.
proof fn is_like_idle_flop(bed: Bed, idle: Square) {
  require bed.is_free(idle), is_beside_nobody(idle, bed)
  claim if wait_on(bed) is some(wait) { flop_onto(bed, idle)?.after() == wait.after() }

  // So the rolls start from the same bed.
  stirs_nobody(bed, idle)
}
