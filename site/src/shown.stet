// The panel follows the picture, so that it doesn't give away how a flop ends.
import ./playback
import ./replay
import ./scorebook
import ./session

pub live bed = match playback.playing {
  some(playing) => replay.bed_during(playing.turn, playing.beat)
  none => session.game.bed
}

live saved_stars = scorebook.scores.stars(session.game.puzzle.title(), session.game.puzzle.par())
var stars_before_flop = 0

pub live best_stars = if playback.playing is none { @saved_stars } else { @stars_before_flop }

// A win is saved at once, so this has to come first.
pub fn hold_stars() { @stars_before_flop = @saved_stars }
