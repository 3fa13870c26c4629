// The game that's on the page. Only this file can change it: by a flop, an undo or opening a night.
// Each change is kept in the browser as it's made.
import ./background
import ./bookmark { Bookmark, bookmark_of, start_of }
import ./deal { Deal }
import ./game { Game }
import ./nightstand
import ./puzzle { Puzzle }
import ./scorebook
import ./turn { Flop, Turn }

pub var game = opening_game()

// The dealt night that's being made. Until it's ready, `game` is out of sight and takes no flops.
pub var making: Deal? = none

pub live is_making = @making is not none
pub live is_under_way = not @is_making and @game.bed.outcome() == :unsettled

fn opening_game() -> Game {
  nightstand.kept()?.reopen() else Game(:fortnight(scorebook.scores.first_unwon() else 0))
}

pub fn flop(chosen: Flop) -> Turn? {
  spec was = old @game
  claim result == if (old @making) is none { was.turn_for(chosen) } else { none }
  claim match result {
    some(turn) => @game.puzzle == was.puzzle
      and @game.bed == turn.after()
      and @game.flops == was.flops + [chosen]
    none => @game == was
  }

  if @making is not none { return none }
  var next = copy @game
  turn = try next.flop(chosen)
  change_to(next)
  turn
}

// Returns false if there's no flop to take back.
pub fn take_back() -> Bool {
  spec was = old @game
  claim result == (not was.flops.is_empty() and (old @making) is none)
  claim @game.puzzle == was.puzzle
  claim @game.flops == was.flops[..was.flops.size - (if result { 1 } else { 0 })]

  if @making is not none { return false }
  var next = copy @game
  if not next.take_back() { return false }
  change_to(next)
  true
}

pub fn start_night(puzzle: Puzzle) {
  claim @game.puzzle == puzzle and @game.flops.is_empty() and @making is none

  // Restarting a night that has no flops changes nothing, so it leaves another tab's night kept.
  if puzzle == @game.puzzle and @game.flops.is_empty() and @making is none { return }
  make_chosen.stop()
  make_kept.stop()
  change_to(Game(puzzle))
  @making = none
}

// Another tab may have kept its own night since this one last changed.
pub fn keep_again() {
  claim @game == old @game

  change_to(copy @game)
}

pub fn start_dealt(deal: Deal) { make_chosen(deal, start_of(deal)) }

// A link goes on with its night, if that's the one that was kept.
pub fn start_linked(deal: Deal) {
  kept = nightstand.kept() else start_of(deal)
  make_chosen(deal, if kept.night == deal.title() { kept } else { start_of(deal) })
}

// The night starts afresh if the rules refuse the bookmark's flops.
action make_chosen(deal: Deal, bookmark: Bookmark) {
  restart if running

  make_kept.stop()

  // The choice is kept at once, so a reload that comes before the bed is ready still opens it.
  nightstand.keep(bookmark)
  @making = deal
  puzzle = Puzzle.dealt(await background.deal_night(deal))
  match bookmark.reopen_on(puzzle) {
    some(reopened) => @game = reopened
    none => change_to(Game(puzzle))
  }

  @making = none
}

// A dealt night takes time, so opening_game couldn't reopen it.
pub fn reopen_dealt() {
  kept = nightstand.kept() else return
  if kept.deal() is some(deal) { make_kept(deal, kept) }
}

// The page stays with opening_game's night if the rules refuse the flops that were kept.
action make_kept(deal: Deal, kept: Bookmark) {
  skip if running

  @making = deal
  puzzle = Puzzle.dealt(await background.deal_night(deal))
  if kept.reopen_on(puzzle) is some(reopened) { @game = reopened }
  @making = none
}

fn change_to(next: Game) {
  nightstand.keep(bookmark_of(next))
  @game = next
}
