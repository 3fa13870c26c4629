// Looks for a way to win, by trying every flop.
import ./bed { Bed }
import ./grid { Square }
import ./turn { flop_onto }

data Attempt { bed: Bed, route: List<Square> }

// A shortest list of flops that settles the bed, or none if that takes more than `most_flops`.
pub fn shortest_route(start: Bed, most_flops: Int) -> List<Square>? {
  squares = grid.all_squares()
  var attempts: List<Attempt> = [Attempt { bed: start, route: [] }]
  var seen = Set.of([(start.sleepers, start.blanket)])
  for flops in 1..=most_flops {
    var longer = List<Attempt>()
    for attempt in attempts {
      for square in squares {
        turn = flop_onto(attempt.bed, square) else continue
        bed = turn.after()
        if bed.outcome() == :settled { return attempt.route + [square] }
        if flops < most_flops and seen.put((bed.sleepers, bed.blanket)) {
          longer.push(Attempt { bed, route: attempt.route + [square] })
        }
      }
    }

    attempts = longer
  }

  none
}
