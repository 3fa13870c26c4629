// Gives the player a hint, in the news and as a star on the bed. hints.stet works out what it is.
import ./grid { Square }
import ./hints
import ./news
import ./playback
import ./session
import ./words

// The square that the latest hint suggested, until the bed changes.
pub var starred: Square? = none

pub live can_hint = not session.is_making and session.game.bed.outcome() != :settled

pub fn give_hint() {
  // A hint is asked for by a key or a button too, so app.stet's claims would allow these.
  claim never uses session.flop
  claim never uses session.take_back
  claim never uses session.start_night
  claim never uses session.start_dealt

  if not @can_hint { return }
  playback.skip()
  hint = hints.hint_for(session.game)
  @starred = if hint is :flop(square, _) { square } else { none }
  news.tell(words.describe_hint(hint))
}

pub fn forget() { @starred = none }
