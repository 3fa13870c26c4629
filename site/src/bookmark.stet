// What's kept of a game, so that it can be opened again. The bed isn't kept: it's played again from
// the night's first one, so nothing that's saved can make a bed that the rules wouldn't.
import json { Json }
import ./deal { Deal, deal_titled }
import ./dealer { Dealt }
import ./fortnight { nights }
import ./game { Game }
import ./grid { Square }
import ./puzzle { Puzzle }
import ./turn { Flop }

// A night goes by its title, as it does in the scores. A flop with no square is a wait.
pub data Bookmark { night: Text, flops: List<Square?> }

pub Bookmark is Json

// A dealt night that's won is kept as the start of the next.
pub fn bookmark_of(game: Game) -> Bookmark {
  if game.puzzle.deal() is some(deal) and game.bed.outcome() == :settled {
    return start_of(deal.next())
  }

  Bookmark { night: game.puzzle.title(), flops: game.flops.map(flop => flop.square()) }
}

pub fn start_of(deal: Deal) -> Bookmark { Bookmark { night: deal.title(), flops: [] } }

// The night that has to be dealt before this can be reopened, if there is one.
pub fn Bookmark.deal(self) -> Deal? { deal_titled(@night) }

// Reopens a night of the fortnight.
pub fn Bookmark.reopen(self) -> Game? {
  claim if result is some(game) { bookmark_of(game) == self and game.bed.outcome() != :settled }

  @reopen_on(:fortnight(try nights.find_where(night => night.title == @night)))
}

// Returns none if it's of another night, if the rules refuse a flop, or if the night was won.
pub fn Bookmark.reopen_on(self, puzzle: Puzzle) -> Game? {
  claim if result is some(game) { bookmark_of(game) == self and game.bed.outcome() != :settled }

  if puzzle.title() != @night { return none }
  game = try Game.resume(puzzle, @flops.map(flop_from))
  if game.bed.outcome() == :settled { none } else { game }
}

fn flop_from(kept: Square?) -> Flop {
  if kept is some(square) { :onto(square) } else { :wait }
}

// No game that's still to be won is lost or changed by being kept.
pub proof fn reopens_as_it_was(game: Game) {
  require game.puzzle is :fortnight(_)
  claim bookmark_of(game).deal() is none
  claim bookmark_of(game).reopen() == if game.bed.outcome() == :settled { none } else { some(game) }
}

// Nor is a dealt one, though its night is dealt again.
pub proof fn dealt_reopens_as_it_was(game: Game, again: Dealt) {
  require game.puzzle.deal() == again.deal, game.bed.outcome() != :settled
  claim bookmark_of(game).deal() == again.deal
  claim bookmark_of(game).reopen_on(:dealt(again)) == game

  prove bookmark_of(game).flops.map(flop_from) == game.flops
}
