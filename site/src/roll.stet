// The second half of a flop, in which the sleepers roll downhill one at a time.
import ./bed { Bed, Blanket, Sleeper, blanket_columns, blanket_rows }
import ./grid { Direction, Square }

// Of a square's neighbors, the one above is read first, and then those left, right and below.
spec fn is_read_before(one: Square, other: Square) -> Bool {
  one.row < other.row or (one.row == other.row and one.column < other.column)
}

// The free neighbor with the most sag, if that's lower than where the sleeper is lying.
fn way_down(bed: Bed, from: Square) -> Square? {
  claim if result is some(to) {
    from.steps_to(to) == 1 and bed.is_free(to) and bed.sag_at(to) > bed.sag_at(from)
  }

  claim every way: Direction {
    if from.toward(way) is some(other) and bed.is_free(other) {
      bed.sag_at(other) <= bed.sag_at(result else from)
    }
  }

  claim every way: Direction {
    if from.toward(way) is some(other) and bed.is_free(other) and result is some(to) {
      not is_read_before(other, to) or bed.sag_at(other) < bed.sag_at(to)
    }
  }

  var lowest = from
  for way in Direction.all {
    next = from.toward(way) else continue
    if bed.is_free(next) and bed.sag_at(next) > bed.sag_at(lowest) { lowest = next }
  }

  if lowest == from { none } else { lowest }
}

// Everyone has hold of the blanket, so a roll drags it the same way, as far as the bed's edge.
fn dragged(blanket: Blanket, from: Square, to: Square) -> Blanket {
  Blanket {
    column: (blanket.column + to.column - from.column).clamp(0, grid.columns - blanket_columns),
    row: (blanket.row + to.row - from.row).clamp(0, grid.rows - blanket_rows),
  }
}

// What has to be true of one sleeper's chance to roll.
spec fn is_fair_roll(before: Bed, after: Bed, index: Int) -> Bool {
  was = before.sleepers[index]
  to = after.sleepers[index].square
  is_held = before.has_pillow(was.square) or was.bumps_left == 0
  goes_downhill = was.square.steps_to(to) == 1
    and before.is_free(to)
    and before.sag_at(to) > before.sag_at(was.square)
  nowhere_is_lower = every other: Square {
    if was.square.steps_to(other) == 1 and before.is_free(other) {
      before.sag_at(other) <= before.sag_at(to)
    }
  }

  wins_ties = every other: Square {
    if was.square.steps_to(other) == 1 and before.is_free(other) and is_read_before(other, to) {
      before.sag_at(other) < before.sag_at(to)
    }
  }

  stays = to == was.square
  if is_held {
    stays
  } else {
    nowhere_is_lower and (stays or (goes_downhill and wins_ties))
  }
}

// Gives one sleeper their chance to roll. A pillow holds whoever is on it.
pub fn after_roll(bed: Bed, index: Int) -> Bed {
  proved require 0 <= index < bed.sleepers.size
  claim result.sleepers.size == bed.sleepers.size
  claim result.pillows == bed.pillows and result.your_column == bed.your_column
  claim is_fair_roll(bed, result, index)

  // Nobody else moves, and a roll bumps nobody.
  claim every i, was in bed.sleepers {
    now = result.sleepers[i]
    now.who == was.who
      and now.bumps_left == was.bumps_left
      and (i == index or now.square == was.square)
  }

  // The blanket moves just as the sleeper does, unless that would take it off the bed.
  spec column =
    bed.blanket.column + result.sleepers[index].square.column - bed.sleepers[index].square.column
  spec row = bed.blanket.row + result.sleepers[index].square.row - bed.sleepers[index].square.row
  claim if 0 <= column <= 4 and 0 <= row <= 3 {
    result.blanket.column == column and result.blanket.row == row
  } else {
    result.blanket == bed.blanket
  }

  sleeper = bed.sleepers[index]
  if sleeper.is_awake() or bed.has_pillow(sleeper.square) { return bed }
  to = way_down(bed, sleeper.square) else return bed
  var sleepers = bed.sleepers
  sleepers[index] = Sleeper { ..sleeper, square: to }
  Bed(sleepers, bed.pillows, bed.your_column, dragged(bed.blanket, sleeper.square, to))
}
