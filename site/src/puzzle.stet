// Any night that can be played: one of the fortnight, or one that was dealt.
import ./bed { Bed }
import ./deal { Deal }
import ./dealer { Dealt }
import ./fortnight { nights }
import ./grid { Square }

// The sketches are read when the page is built, so a bad one stops the build.
const first_beds: List<Bed> = nights.map(night => night.bed())

// A night's place in the fortnight.
pub type Index = Int where 0 <= it < nights.size

pub type Puzzle = fortnight(index: Index) | dealt(night: Dealt)

// Scores and the kept night are saved under this.
pub fn Puzzle.title(self) -> Text {
  match self {
    :fortnight(index) => nights[index].title
    :dealt(night) => night.deal.title()
  }
}

pub fn Puzzle.first_bed(self) -> Bed {
  match self {
    :fortnight(index) => first_beds[index]
    :dealt(night) => night.layout.bed
  }
}

// A shortest way to win.
pub fn Puzzle.route(self) -> List<Square> {
  match self {
    :fortnight(index) => nights[index].route()
    :dealt(night) => night.layout.route
  }
}

pub fn Puzzle.par(self) -> Int {
  match self {
    :fortnight(index) => nights[index].par()
    :dealt(night) => night.deal.kind.par
  }
}

pub fn Puzzle.deal(self) -> Deal? {
  if self is :dealt(night) { night.deal } else { none }
}

// No two nights share a title, so a score or a kept game is never taken for another night's.
pub proof fn titles_differ(one: Puzzle, other: Puzzle) {
  claim (one.title() == other.title()) == (one == other)
}
