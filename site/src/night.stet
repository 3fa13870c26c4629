import ./bed { Bed, Blanket }
import ./grid { Square }
import ./sketch

// One puzzle. `solution` names the flops of a shortest way to win it.
pub data Night { title: Text, lesson: Text, sketch: Text, blanket: Blanket, solution: Text }

pub fn Night.bed(self) -> Bed { sketch.bed_from(@sketch, @blanket) }

pub fn Night.route(self) -> List<Square> {
  @solution.words().list().map(name => grid.square_named(name) else panic("there's no such square"))
}

// The fewest flops that can win it.
pub fn Night.par(self) -> Int { @solution.words().list().size }

// A win earns three stars at par, two for up to two flops more, and otherwise one.
pub fn stars_for(flops: Int, par: Int) -> Int {
  if flops <= par { 3 } else if flops <= par + 2 { 2 } else { 1 }
}
