// Looks for a way to win, by trying every flop.
import ./bed { Bed }
import ./grid { Square }
import ./turn { flop_onto }

// Searching any deeper would keep the page waiting for seconds.
pub const search_depth = 4

data Attempt { bed: Bed, route: List<Square> }

// Whether this many flops, or fewer, can settle the bed.
pub spec fn can_win(bed: Bed, flops: Int) -> Bool {
  flops > 0 and any square: Square {
    flop_onto(bed, square) is some(turn)
      and (turn.after().outcome() == :settled or can_win(turn.after(), flops - 1))
  }
}

// The same, of a bed that may be settled already.
pub spec fn is_within(bed: Bed, flops: Int) -> Bool {
  bed.outcome() == :settled or can_win(bed, flops)
}

pub fn is_won_by(bed: Bed, route: [Square]) -> Bool {
  claim if result and not route.is_empty() { can_win(bed, route.size) }

  first = route.first() else return bed.outcome() == :settled
  turn = flop_onto(bed, first) else return false
  is_won_by(turn.after(), route[1..])
}

// A shortest list of flops that settles the bed, or none if that takes more than `most_flops`.
pub fn shortest_route(start: Bed, most_flops: Int) -> List<Square>? {
  claim (result is none) == not can_win(start, most_flops)

  squares = grid.all_squares()
  var attempts: List<Attempt> = [Attempt { bed: start, route: [] }]
  var seen = Set.of([start])
  for flops in 1..=most_flops {
    spec left = most_flops - flops

    invariant left < 0 or every bed in seen { is_queued(bed, attempts) or is_tried(bed, seen) }
    invariant not can_win(start, most_flops) or any it in attempts { can_win(it.bed, left + 1) }
    invariant can_win(start, most_flops) or every it in attempts { not can_win(it.bed, left + 1) }

    var longer = List<Attempt>()
    for done, attempt in attempts {
      invariant every it in attempts[..done] { not can_win(it.bed, 1) }
      invariant can_win(start, most_flops) or every it in longer { not can_win(it.bed, left) }
      invariant left == 0 or every it in attempts[..done] { is_tried(it.bed, seen) }
      invariant every bed in seen {
        is_queued(bed, attempts) or is_queued(bed, longer) or is_tried(bed, seen)
      }

      for at, square in squares {
        invariant can_win(start, most_flops) or every it in longer { not can_win(it.bed, left) }
        invariant left == 0 or every it in attempts[..done] { is_tried(it.bed, seen) }
        invariant every bed in seen {
          is_queued(bed, attempts) or is_queued(bed, longer) or is_tried(bed, seen)
        }

        invariant every other in squares[..at] {
          if flop_onto(attempt.bed, other) is some(turn) {
            turn.after().outcome() != :settled and (left == 0 or seen.has(turn.after()))
          }
        }

        turn = flop_onto(attempt.bed, square) else continue
        bed = turn.after()
        proof wins_one_flop_earlier(attempt.bed, square, left)
        if bed.outcome() == :settled { return attempt.route + [square] }
        if flops < most_flops and seen.put(bed) {
          longer.push(Attempt { bed, route: attempt.route + [square] })
        }
      }
    }

    if flops < most_flops {
      proof wins_pass_through(longer, seen, left)
    }

    attempts = longer
  }

  none
}

spec fn is_queued(bed: Bed, attempts: [Attempt]) -> Bool {
  any it in attempts { it.bed == bed }
}

// No flop on this bed wins, and each leads to a bed that has been seen.
spec fn is_tried(bed: Bed, seen: Set<Bed>) -> Bool {
  every square: Square {
    if flop_onto(bed, square) is some(turn) {
      turn.after().outcome() != :settled and seen.has(turn.after())
    }
  }
}

proof fn wins_one_flop_earlier(bed: Bed, square: Square, flops: Int) {
  require flops >= 0
  claim if flop_onto(bed, square) is some(turn) and is_within(turn.after(), flops) {
    can_win(bed, flops + 1)
  }
}

proof fn more_flops_win(bed: Bed, flops: Int) {
  claim not can_win(bed, flops) or can_win(bed, flops + 1)

  if flops > 0 {
    prove every square: Square {
      if flop_onto(bed, square) is some(turn) {
        not can_win(turn.after(), flops - 1) or can_win(turn.after(), flops)
      }
    } by {
      if flop_onto(bed, square) is some(turn) { more_flops_win(turn.after(), flops - 1) }
    }
  }
}

// Skipping a bed that has been seen loses no win, since one that's queued can win as quickly.
proof fn wins_pass_through(queue: [Attempt], seen: Set<Bed>, flops: Int) {
  require every bed in seen { is_queued(bed, queue) or is_tried(bed, seen) }
  claim (any it in queue { can_win(it.bed, flops) })
    or every bed in seen { not can_win(bed, flops) }

  if flops > 0 {
    wins_pass_through(queue, seen, flops - 1)
    prove every it in queue { not can_win(it.bed, flops - 1) or can_win(it.bed, flops) } by {
      more_flops_win(it.bed, flops - 1)
    }
  }
}
