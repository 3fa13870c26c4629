// Makes a bed from a sketch in text, for the nights and the tests.
import ./bed { Bed, Blanket, Sleeper, are_apart }
import ./family { Member }
import ./grid { Square }

// A sketch has a word for each square, which is someone's initial or else a dot. Brackets around it
// are a pillow, and square brackets are your pillow. A "!" marks someone who is one bump from
// waking.
pub fn bed_from(sketch: Str, blanket: Blanket) -> Bed {
  var sleepers = List<Sleeper>(), pillows = List<Square>(), your_column: Int? = none
  for row, line in sketch.lines() {
    for column, word in line.words().list() {
      square = grid.square_at(column, row) else panic("the sketch is bigger than the bed")
      if word.starts_with("(") or word.starts_with("[") { pillows.push(square) }
      if word.starts_with("[") { your_column = column }
      if Member.all.first_where(who => word.has(who.label[0])) is some(who) {
        sleepers.push(Sleeper {
          who,
          square,
          bumps_left: if word.has('!') { 1 } else { who.bumps },
        })
      }
    }
  }

  sleepers.sort_by(sleeper => -sleeper.who.weight)
  if not are_apart(sleepers) { panic("two sleepers share a square") }
  Bed(sleepers, pillows, your_column else panic("you have no pillow"), blanket)
}
