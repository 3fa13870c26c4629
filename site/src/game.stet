import ./bed { Bed }
import ./grid { Square }
import ./puzzle { Puzzle }
import ./turn { Turn, flop_onto }

// A night that's being played.
pub type Game {
  pub readonly puzzle: Puzzle,
  pub readonly bed: Bed,
  pub readonly flops: List<Square>,
}
  // The bed is always just what these flops make of the night's own, and none of them was refused.
  claim replayed(@puzzle.first_bed(), @flops) == @bed

spec fn replayed(start: Bed, flops: [Square]) -> Bed? {
  last = flops.last() else return start
  bed = try replayed(start, flops[..flops.size - 1])
  turn = try flop_onto(bed, last)
  turn.after()
}

pub fn Game.new(puzzle: Puzzle) -> Game {
  claim result.puzzle == puzzle and result.flops.is_empty()

  Game { puzzle, bed: puzzle.first_bed(), flops: [] }
}

// The game that these flops make of a night, or none if the rules refuse one of them.
pub fn Game.resume(puzzle: Puzzle, flops: [Square]) -> Game? {
  claim (result is none) == (replayed(puzzle.first_bed(), flops) is none)
  claim if result is some(game) { game.puzzle == puzzle and game.flops == flops }

  var game = Game(puzzle)
  for done, square in flops {
    invariant game.puzzle == puzzle and game.flops == flops[..done]

    if game.flop(square) is none {
      proof stays_refused(puzzle.first_bed(), flops, done + 1)
      return none
    }
  }

  game
}

proof fn stays_refused(start: Bed, flops: [Square], done: Int) {
  require 0 <= done <= flops.size, replayed(start, flops[..done]) is none
  claim replayed(start, flops) is none

  if done < flops.size { stays_refused(start, flops[..flops.size - 1], done) }
}

pub fn Game.flop(edit self, square: Square) -> Turn? {
  claim result == flop_onto(old @bed, square)
  claim @puzzle == old @puzzle
  claim match result {
    some(turn) => @bed == turn.after() and @flops == old @flops + [square]
    none => identical(self, old self)
  }

  turn = try flop_onto(@bed, square)
  @bed = turn.after()
  @flops.push(square)
  turn
}

// Plays the night again without its last flop. Returns false if there's no flop to take back.
pub fn Game.take_back(edit self) -> Bool {
  spec made = old @flops
  claim result == not made.is_empty()
  claim @puzzle == old @puzzle and @flops == made[..max(0, made.size - 1)]

  if @flops.pop() is none { return false }
  var bed = @puzzle.first_bed()
  for done, square in @flops {
    invariant replayed(@puzzle.first_bed(), @flops[..done]) == bed

    turn = flop_onto(bed, square) else panic("a flop that was allowed before has been refused")
    bed = turn.after()
  }

  @bed = bed
  true
}

// A game that has been won. Nothing else can be scored.
pub type Win { pub readonly game: Game }
  claim @game.bed.outcome() == :settled

pub fn Game.win(self) -> Win? {
  claim (result is none) == (@bed.outcome() != :settled)
  claim if result is some(win) { win.game == self }

  if @bed.outcome() == :settled { Win { game: self } } else { none }
}
