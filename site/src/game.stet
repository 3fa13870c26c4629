import ./bed { Bed }
import ./dealer { Dealt }
import ./fairness { is_beside_nobody }
import ./puzzle { Puzzle }
import ./search { is_within }
import ./turn { Flop, Turn, flop_onto, turn_of }
import ./waiting { allowed_turn }

// A night that's being played.
pub type Game { pub readonly puzzle: Puzzle, pub readonly bed: Bed, pub readonly flops: List<Flop> }
  // The bed is always just what these flops make of the night's own, and none of them was refused.
  claim replayed(@puzzle, @flops) == @bed

spec fn replayed(puzzle: Puzzle, flops: [Flop]) -> Bed? {
  last = flops.last() else return puzzle.first_bed()
  bed = try replayed(puzzle, flops[..flops.size - 1])
  turn = try allowed_turn(puzzle, bed, last)
  turn.after()
}

pub fn Game.new(puzzle: Puzzle) -> Game {
  claim result.puzzle == puzzle and result.flops.is_empty()

  Game { puzzle, bed: puzzle.first_bed(), flops: [] }
}

// The game that these flops make of a night, or none if the rules refuse one of them.
pub fn Game.resume(puzzle: Puzzle, flops: [Flop]) -> Game? {
  claim (result is none) == (replayed(puzzle, flops) is none)
  claim if result is some(game) { game.puzzle == puzzle and game.flops == flops }

  var game = Game(puzzle)
  for done, flop in flops {
    invariant game.puzzle == puzzle and game.flops == flops[..done]

    if game.flop(flop) is none {
      proof stays_refused(puzzle, flops, done + 1)
      return none
    }
  }

  game
}

proof fn stays_refused(puzzle: Puzzle, flops: [Flop], done: Int) {
  require 0 <= done <= flops.size
  claim if replayed(puzzle, flops[..done]) is none { replayed(puzzle, flops) is none }

  if done < flops.size { stays_refused(puzzle, flops[..flops.size - 1], done) }
}

// What a flop would do, or none if the rules refuse it.
pub fn Game.turn_for(self, flop: Flop) -> Turn? { allowed_turn(@puzzle, @bed, flop) }

pub fn Game.flop(edit self, flop: Flop) -> Turn? {
  claim result == (old self).turn_for(flop)
  claim if flop is :onto(square) { result == flop_onto(old @bed, square) }
  claim @puzzle == old @puzzle
  claim match result {
    some(turn) => @bed == turn.after() and @flops == old @flops + [flop]
    none => identical(self, old self)
  }

  turn = try @turn_for(flop)
  @bed = turn.after()
  @flops.push(flop)
  turn
}

// Plays the night again without its last flop. Returns false if there's no flop to take back.
pub fn Game.take_back(edit self) -> Bool {
  spec made = old @flops
  claim result == not made.is_empty()
  claim @puzzle == old @puzzle and @flops == made[..max(0, made.size - 1)]

  if @flops.pop() is none { return false }
  var bed = @puzzle.first_bed()
  for done, flop in @flops {
    invariant replayed(@puzzle, @flops[..done]) == bed

    // It was allowed when it was made, so a wait needs no second search for a shortcut.
    proof stays_refused(@puzzle, @flops, done + 1)
    turn = turn_of(bed, flop) else panic("a flop that was allowed before has been refused")
    bed = turn.after()
  }

  @bed = bed
  true
}

// A game that has been won. Nothing else can be scored.
pub type Win { pub readonly game: Game }
  claim @game.bed.outcome() == :settled

pub fn Game.win(self) -> Win? {
  claim (result is none) == (@bed.outcome() != :settled)
  claim if result is some(win) { win.game == self }

  if @bed.outcome() == :settled { Win { game: self } } else { none }
}

// Whatever waits a win had, flops on squares could have made its last four just as quickly.
proof fn squares_are_as_quick(puzzle: Puzzle, flops: [Flop], done: Int, left: Int) {
  require 0 <= done <= flops.size, 0 <= left, flops.size - done + left <= 4
  require replayed(puzzle, flops) is some(bed) and is_within(bed, left)
  claim replayed(puzzle, flops[..done]) is some(bed) and is_within(bed, flops.size - done + left)

  if done < flops.size {
    squares_are_as_quick(puzzle, flops[..flops.size - 1], done, left + 1)
  }
}

// If a game goes on to a win in four flops or fewer, with or without waits, squares can do the
// same.
pub proof fn waits_hide_no_win(game: Game, win: Win, flops: Int) {
  require 0 <= win.game.flops.size - game.flops.size <= flops <= 4
  require win.game.puzzle == game.puzzle, win.game.flops[..game.flops.size] == game.flops
  claim is_within(game.bed, flops)

  spare = game.flops.size + flops - win.game.flops.size
  squares_are_as_quick(game.puzzle, win.game.flops, game.flops.size, spare)
}

// No game beats a dealt night's par, or makes it by starting with a wait or a flop beside nobody.
pub proof fn par_stands(win: Win, night: Dealt) {
  require win.game.puzzle == :dealt(night)

  spec flops = win.game.flops
  claim flops.size >= night.deal.kind.par
  claim if flops.size == night.deal.kind.par {
    flops[0] is :onto(square) and not is_beside_nobody(square, night.layout.bed)
  }

  spare = night.deal.kind.par - flops.size
  if spare > 0 { squares_are_as_quick(win.game.puzzle, flops, 0, spare - 1) }
  if spare == 0 { squares_are_as_quick(win.game.puzzle, flops, 1, 0) }
}
