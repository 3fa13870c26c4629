// Choosing a night, and restarting one.
import ./aim
import ./deal { Deal }
import ./game { Game }
import ./hinting
import ./news
import ./playback
import ./puzzle { Puzzle }
import ./session

// The night that you're on, unless another is being made.
pub live current = if session.is_making { none } else { session.game.puzzle }

// Choosing the night that you're on goes on with it, unless it's won.
pub fn choose(puzzle: Puzzle) {
  spec was = old session.game
  spec goes_on = not (old session.is_making) and was.puzzle == puzzle and was.win() is none
  claim session.game == if goes_on { was } else { Game(puzzle) }

  if @current == puzzle and session.game.bed.outcome() != :settled {
    session.keep_again()
  } else {
    leave_the_night()
    session.start_night(puzzle)
  }
}

// A night is only dealt if it's neither on the page nor on its way.
pub fn choose_dealt(deal: Deal) {
  spec was = old session.game
  spec goes_on = not (old session.is_making) and was.puzzle.deal() == deal and was.win() is none
  claim if goes_on { session.game == was }

  if @current?.deal() == deal {
    choose(session.game.puzzle)
  } else if session.making != deal {
    leave_the_night()
    session.start_dealt(deal)
  }
}

pub fn restart() {
  puzzle = @current else return
  leave_the_night()
  session.start_night(puzzle)
}

fn leave_the_night() {
  playback.skip()
  hinting.forget()
  aim.move_to(none)
  news.invite()
}
