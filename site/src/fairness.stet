// What every dealt night has to be. The dealer proposes beds, and this decides.
import ./bed { Bed }
import ./deal { Kind }
import ./family { Member }
import ./grid { Square }
import ./search { can_win, is_won_by, shortest_route }
import ./turn { flop_onto }

// Whether the bed is fit to deal, and `route` is a shortest way to win it.
pub fn is_fair(bed: Bed, route: [Square], kind: Kind) -> Bool {
  has_family(bed, kind)
    and has_pillows(bed)
    and route.size == kind.par
    and is_won_by(bed, route)
    and shortest_route(bed, kind.par - 1) is none
    and not wins_by_waiting(bed, kind.par)
}

fn has_family(bed: Bed, kind: Kind) -> Bool {
  bed.sleepers.map(it => it.who) == Member.all
    and bed.sleepers.count(it => not bed.has_pillow(it.square)) >= 4
    and bed.sleepers.count(it => it.bumps_left == 1) == kind.on_edge
    and bed.sleepers.all(it => it.bumps_left == 1 or it.bumps_left == it.who.bumps)
}

fn has_pillows(bed: Bed) -> Bool {
  pillows = grid.all_squares().filter(it => bed.has_pillow(it))
  8 <= pillows.size <= 10
    and pillows.count(it => it.row == 0) >= 4
    and pillows.any(it => it.column == bed.your_column and it.row == 0)
    and not pillows.any(it => it.column == bed.your_column and it.row == 1)
}

// Whether a win in this many flops can start with one that's beside nobody. All such flops do the
// same, so it's enough to try one.
fn wins_by_waiting(bed: Bed, flops: Int) -> Bool {
  idle = grid.all_squares().first_where(
    square => bed.is_free(square) and not bed.sleepers.any(it => it.square.touches(square))
  ) else return false
  turn = flop_onto(bed, idle) else return false
  shortest_route(turn.after(), flops - 1) is not none
}
