// The game that's on the page. Only this file can change it, so it holds nothing but the three
// changes: a flop, an undo and the start of a night. Each is kept in the browser as it's made.
import worker
import ./bookmark { Bookmark, bookmark_of, start_of }
import ./deal { Deal }
import ./dealer { Dealt }
import ./game { Game }
import ./nightstand
import ./puzzle { Puzzle }
import ./scorebook
import ./turn { Flop, Turn }

pub var game = opening_game()

// The dealt night that's being made. Until it's ready, `game` is out of sight and takes no flops.
pub var making: Deal? = none

pub live is_making = @making is not none
pub live is_under_way = not @is_making and @game.bed.outcome() == :unsettled

fn opening_game() -> Game {
  nightstand.kept()?.reopen() else Game(:fortnight(scorebook.scores.first_unwon() else 0))
}

pub fn flop(chosen: Flop) -> Turn? {
  spec was = old @game
  claim result == if (old @making) is none { was.turn_for(chosen) } else { none }
  claim match result {
    some(turn) => @game.puzzle == was.puzzle
      and @game.bed == turn.after()
      and @game.flops == was.flops + [chosen]
    none => @game == was
  }

  if @making is not none { return none }
  var next = copy @game
  turn = try next.flop(chosen)
  change_to(next)
  turn
}

// Returns false if there's no flop to take back.
pub fn take_back() -> Bool {
  spec was = old @game
  claim result == (not was.flops.is_empty() and (old @making) is none)
  claim @game.puzzle == was.puzzle
  claim @game.flops == was.flops[..was.flops.size - (if result { 1 } else { 0 })]

  if @making is not none { return false }
  var next = copy @game
  if not next.take_back() { return false }
  change_to(next)
  true
}

pub fn start_night(puzzle: Puzzle) {
  claim @game.puzzle == puzzle and @game.flops.is_empty() and @making is none

  // Restarting a night that has no flops changes nothing, so it leaves another tab's night kept.
  if puzzle == @game.puzzle and @game.flops.is_empty() and @making is none { return }
  make.stop()
  change_to(Game(puzzle))
  @making = none
}

// Another tab may have kept its own night since this one last changed.
pub fn keep_again() {
  claim @game == old @game

  change_to(copy @game)
}

pub fn start_dealt(deal: Deal) { choose(deal, start_of(deal)) }

// A link goes on with its night, if that's the one that was kept.
pub fn start_linked(deal: Deal) {
  kept = nightstand.kept() else start_of(deal)
  choose(deal, if kept.night == deal.title() { kept } else { start_of(deal) })
}

// The choice is kept at once, so a reload that comes before the bed is ready still opens it.
fn choose(deal: Deal, bookmark: Bookmark) {
  nightstand.keep(bookmark)
  make(deal, bookmark, was_chosen: true)
}

// A dealt night takes time, so opening_game couldn't reopen it.
pub fn reopen_dealt() {
  kept = nightstand.kept() else return
  if kept.deal() is some(deal) { make(deal, kept, was_chosen: false) }
}

// If the flops are refused, a night that was chosen starts afresh, and a reload stays with
// opening_game's.
action make(deal: Deal, bookmark: Bookmark, was_chosen: Bool) {
  restart if running

  @making = deal
  night = await dealt_aside(deal)
  if bookmark.reopen_on(:dealt(night)) is some(reopened) {
    @game = reopened
  } else if was_chosen {
    change_to(Game(:dealt(night)))
  }

  @making = none
}

// A bed has to be ready in five seconds, and this leaves a slow phone time to deal it itself.
const worker_patience = 2s

// Deals in a worker, so that the page can go on. But a worker's script has to be downloaded, which
// may fail or never end.
fn dealt_aside(deal: Deal) -> Dealt {
  answer = await race(
    () => await worker.run(() => Dealt(deal)),
    () => {
      await sleep(worker_patience)
      none
    },
  )

  if answer is some(night) { return night }
  night = Dealt(deal)

  // Presses have been held up meanwhile, and have to arrive before the bed is ready.
  await sleep(50ms)
  night
}

fn change_to(next: Game) {
  nightstand.keep(bookmark_of(next))
  @game = next
}
