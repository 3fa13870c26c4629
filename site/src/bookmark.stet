// What's kept of a game, so that it can be opened again. The bed isn't kept: it's played again from
// the night's first one, so nothing that's saved can make a bed that the rules wouldn't.
import json { Json }
import ./deal { Deal }
import ./game { Game }
import ./grid { Square }
import ./nights { nights }

// A night goes by its title, as it does in the scores.
pub data Bookmark { night: Text, flops: List<Square> }

pub Bookmark is Json

pub fn bookmark_of(game: Game) -> Bookmark {
  Bookmark { night: game.puzzle.title(), flops: game.flops }
}

pub fn start_of(deal: Deal) -> Bookmark { Bookmark { night: deal.title(), flops: [] } }

// Returns none if there's no such night, if the rules refuse a flop, or if the night was won.
pub fn Bookmark.reopen(self) -> Game? {
  claim if result is some(game) { bookmark_of(game) == self and game.bed.outcome() != :settled }

  index = try nights.find_where(night => night.title == @night)
  game = try Game.resume(:fortnight(index), @flops)
  if game.bed.outcome() == :settled { none } else { game }
}

// No game that's still to be won is lost or changed by being kept.
pub proof fn reopens_as_it_was(game: Game) {
  claim bookmark_of(game).reopen() == if game.bed.outcome() == :settled { none } else { some(game) }
}
