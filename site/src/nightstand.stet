// The night that's kept in the browser, for a reload to open. Only this file can change it.
import storage
import ./bookmark { Bookmark, bookmark_of }
import ./game { Game }

// It's apart from the scores, so that no stars are lost if it can't be read.
live saved = storage.slot<Bookmark?>("mattress-night", none)

pub fn keep(game: Game) { @saved.set(bookmark_of(game)) }

pub fn reopen() -> Game? { @saved.value?.reopen() }
