// The first half of a flop, in which you land and those around you are bumped and bounced.
import ./bed { Bed, Sleeper }
import ./grid { Square }

// Where a sleeper comes down, and the square of whoever stopped them short.
pub data Flight { to: Square, hits: Square? = none }

// Whether `to` is this many squares beyond `from`, on the straight line from the flop.
spec fn is_beyond(to: Square, from: Square, flop: Square, squares: Int) -> Bool {
  to.column == from.column + (from.column - flop.column) * squares
    and to.row == from.row + (from.row - flop.row) * squares
}

// Whether nobody lies on the first squares of a sleeper's flight.
spec fn is_way_clear(bed: Bed, from: Square, flop: Square, squares: Int) -> Bool {
  every other in bed.sleepers {
    every passed in 1..=squares { not is_beyond(other.square, from, flop, passed) }
  }
}

// Whether the flop throws this sleeper as far as the square, with nobody in between.
spec fn reaches(flyer: Sleeper, square: Square, bed: Bed, flop: Square) -> Bool {
  flyer.square.touches(flop) and any squares in 1..=flyer.who.bounce {
    is_beyond(square, flyer.square, flop, squares)
      and is_way_clear(bed, flyer.square, flop, squares - 1)
  }
}

spec fn is_flown_into(square: Square, bed: Bed, flop: Square) -> Bool {
  any flyer in bed.sleepers { reaches(flyer, square, bed, flop) }
}

// Who loses a bump, in the words of the page's help. This mustn't call the code that works it out.
pub spec fn is_bumped(sleeper: Sleeper, bed: Bed, flop: Square) -> Bool {
  (sleeper.square.touches(flop) or is_flown_into(sleeper.square, bed, flop))
    and not bed.blanket.covers(sleeper.square)
}

// Who would have lost a bump, but for the blanket.
pub spec fn is_spared(sleeper: Sleeper, bed: Bed, flop: Square) -> Bool {
  (sleeper.square.touches(flop) or is_flown_into(sleeper.square, bed, flop))
    and not is_bumped(sleeper, bed, flop)
}

// Someone beside the flop flies straight away from it, until the edge or a sleeper stops them.
pub fn flight_of(sleeper: Sleeper, bed: Bed, flop: Square) -> Flight {
  claim result.to == sleeper.square or (sleeper.square.touches(flop) and bed.is_free(result.to))

  // It goes no further than their bounce, and never over anybody.
  claim any squares in 0..=sleeper.who.bounce {
    is_beyond(result.to, sleeper.square, flop, squares)
      and is_way_clear(bed, sleeper.square, flop, squares)
  }

  // A flight is only cut short by the edge or by a sleeper, and it's that sleeper who is hit.
  spec is_whole = is_beyond(result.to, sleeper.square, flop, sleeper.who.bounce)
  claim every next: Square {
    is_next = next.column - result.to.column == sleeper.square.column - flop.column
      and next.row - result.to.row == sleeper.square.row - flop.row
    is_in_the_way = sleeper.square.touches(flop) and not is_whole and is_next
    (result.hits == next) == is_in_the_way and (not is_in_the_way or not bed.is_free(next))
  }

  claim every other in bed.sleepers {
    (result.hits == other.square) == reaches(sleeper, other.square, bed, flop)
  }

  var to = sleeper.square
  if not to.touches(flop) { return Flight { to } }
  (dx, dy) = (to.column - flop.column, to.row - flop.row)
  for flown in 0..sleeper.who.bounce {
    invariant is_beyond(to, sleeper.square, flop, flown)
    invariant is_way_clear(bed, sleeper.square, flop, flown)

    next = to.shifted(dx, dy) else break
    if not bed.is_free(next) { return Flight { to, hits: next } }
    to = next
  }

  Flight { to }
}

// Whether the flop, or someone that it throws, knocks against this square.
pub fn is_jolted(square: Square, bed: Bed, flop: Square) -> Bool {
  claim if not bed.is_free(square) {
    result == (square.touches(flop) or is_flown_into(square, bed, flop))
  }

  square.touches(flop) or bed.sleepers.any(other => flight_of(other, bed, flop).hits == square)
}

fn bounced(sleeper: Sleeper, bed: Bed, flop: Square) -> Sleeper {
  feels_it = is_jolted(sleeper.square, bed, flop) and not bed.blanket.covers(sleeper.square)
  Sleeper {
    who: sleeper.who,
    square: flight_of(sleeper, bed, flop).to,
    bumps_left: if feels_it and not sleeper.is_awake() {
      sleeper.bumps_left - 1
    } else {
      sleeper.bumps_left
    },
  }
}

// Everyone flies at once. Their lines lead apart, so no two can come down on the same square.
pub fn after_bounce(bed: Bed, flop: Square) -> Bed {
  claim result.sleepers.size == bed.sleepers.size
  claim result.pillows == bed.pillows and result.your_column == bed.your_column
  claim result.blanket == bed.blanket
  claim every i, was in bed.sleepers {
    now = result.sleepers[i]
    now.who == was.who
      and now.square == flight_of(was, bed, flop).to
      and now.bumps_left == max(0, was.bumps_left - (if is_bumped(was, bed, flop) { 1 } else { 0 }))
  }

  Bed(bed.sleepers.map(it => bounced(it, bed, flop)), bed.pillows, bed.your_column, bed.blanket)
}
