// The night that's kept in the browser, for a reload to open. Only this file can change it.
import storage
import ./bookmark { Bookmark }

// It's apart from the scores, so that no stars are lost if it can't be read.
live saved = storage.slot<Bookmark?>("mattress-night", none)

pub fn keep(take bookmark: Bookmark) { @saved.set(bookmark) }

pub fn kept() -> Bookmark? { @saved.value }
