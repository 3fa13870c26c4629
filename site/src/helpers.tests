import ./bed { Bed, Blanket }
import ./grid { Square }
import ./sketch
import ./turn { Flop, flop_onto }

pub fn at(name: Str) -> Square { grid.square_named(name) else panic("there's no such square") }

// A flop on each square, and then a wait.
pub fn all_flops() -> List<Flop> {
  grid.all_squares().map(square => Flop.onto(square)) + [Flop.wait]
}

// A bed whose blanket is out of the way, over E4 to G5.
pub fn bed_of(text: Str) -> Bed { sketch.bed_from(text, Blanket { column: 4, row: 3 }) }

// What flops on these squares, as in "B1 C3", make of a bed. None of them may be refused.
pub fn bed_after(start: Bed, names: Str) -> Bed {
  var bed = start
  for name in names.words() {
    turn = flop_onto(bed, at(name)) else panic("the flop was refused")
    bed = turn.after()
  }

  bed
}

// Each sleeper's name, square and bumps left, as in "Dad B2 4".
pub fn roll_call(bed: Bed) -> List<Text> {
  bed.sleepers.map(it => "{it.who.label} {it.square.name()} {it.bumps_left}")
}
