// What every dealt night has to be. The dealer proposes beds, and this decides.
import ./bed { Bed }
import ./bounce { after_bounce }
import ./deal { Kind }
import ./family { Member }
import ./grid { Square }
import ./roll { after_roll }
import ./search { can_win, is_won_by, shortest_route }
import ./turn { Turn, flop_onto }

// It can be won in this many flops and no fewer, and not by starting with one that's beside nobody.
pub spec fn has_true_par(bed: Bed, par: Int) -> Bool {
  can_win(bed, par) and not can_win(bed, par - 1) and every square: Square {
    if is_beside_nobody(square, bed) and flop_onto(bed, square) is some(turn) {
      turn.after().outcome() != :settled and not can_win(turn.after(), par - 1)
    }
  }
}

pub spec fn is_beside_nobody(square: Square, bed: Bed) -> Bool {
  every it in bed.sleepers { not it.square.touches(square) }
}

// Whether the bed is fit to deal, and `route` is a shortest way to win it.
pub fn is_fair(bed: Bed, route: [Square], kind: Kind) -> Bool {
  claim if result { has_true_par(bed, kind.par) }

  has_family(bed, kind)
    and has_pillows(bed)
    and route.size == kind.par
    and is_won_by(bed, route)
    and shortest_route(bed, kind.par - 1) is none
    and not wins_after_idle_flop(bed, kind.par)
}

fn has_family(bed: Bed, kind: Kind) -> Bool {
  bed.sleepers.map(it => it.who) == Member.all
    and bed.sleepers.count(it => not bed.has_pillow(it.square)) >= 4
    and bed.sleepers.count(it => it.bumps_left == 1) == kind.on_edge
    and bed.sleepers.all(it => it.bumps_left == 1 or it.bumps_left == it.who.bumps)
}

fn has_pillows(bed: Bed) -> Bool {
  pillows = grid.all_squares().filter(it => bed.has_pillow(it))
  8 <= pillows.size <= 10
    and pillows.count(it => it.row == 0) >= 4
    and pillows.any(it => it.column == bed.your_column and it.row == 0)
    and not pillows.any(it => it.column == bed.your_column and it.row == 1)
}

// An empty square that's beside nobody, if there is one.
pub fn idle_square(bed: Bed) -> Square? {
  claim if result is some(idle) { bed.is_free(idle) and is_beside_nobody(idle, bed) }
  claim result is not none
    or every square: Square { not (bed.is_free(square) and is_beside_nobody(square, bed)) }

  grid.all_squares().first_where(
    square => bed.is_free(square) and not bed.sleepers.any(it => it.square.touches(square))
  )
}

// Whether a win in this many flops can start with one that's beside nobody. All such flops do the
// same, so it's enough to try one.
fn wins_after_idle_flop(bed: Bed, flops: Int) -> Bool {
  claim result or every square: Square {
    if is_beside_nobody(square, bed) and flop_onto(bed, square) is some(turn) {
      not can_win(turn.after(), flops - 1)
    }
  }

  idle = idle_square(bed) else return false
  turn = flop_onto(bed, idle) else return false
  prove every square: Square {
    if is_beside_nobody(square, bed) and flop_onto(bed, square) is some(other) {
      other.after() == turn.after()
    }
  } by {
    if is_beside_nobody(square, bed) and flop_onto(bed, square) is some(other) {
      // Neither flop stirs anyone, so the rolls start from the same bed.
      stirs_nobody(bed, square)
      stirs_nobody(bed, idle)
      rolls_alike(turn, other, bed.sleepers.size)
    }
  }

  shortest_route(turn.after(), flops - 1) is not none
}

pub proof fn stirs_nobody(bed: Bed, square: Square) {
  require is_beside_nobody(square, bed)
  claim after_bounce(bed, square) == bed
}

proof fn rolls_alike(one: Turn, other: Turn, rolls: Int) {
  require 0 <= rolls <= one.before.sleepers.size, one.before == other.before
  require one.stages[0] == other.stages[0]
  require every i in 0..rolls { one.stages[i + 1] == after_roll(one.stages[i], i) }
  require every i in 0..rolls { other.stages[i + 1] == after_roll(other.stages[i], i) }
  claim one.stages[rolls] == other.stages[rolls]

  if rolls > 0 { rolls_alike(one, other, rolls - 1) }
}
