// Plays the latest turn, a beat at a time.
import ./replay { Beat, beats_of }
import ./sound
import ./turn { Turn }

pub data Playing { turn: Turn, beat: Beat }

pub var playing: Playing? = none

// How much of the beat has gone by, from 0 to 1.
pub var share = 0.0

pub fn wants_stillness() -> Bool { Window.matches_media("(prefers-reduced-motion: reduce)") }

pub action start(turn: Turn) {
  restart if running

  if wants_stillness() {
    sound.play_beat(turn, replay.main_beat(turn))
    return
  }

  for beat in beats_of(turn) {
    @playing = Playing { turn, beat }
    @share = 0.0
    sound.play_beat(turn, beat)
    await pass_time(beat.seconds)
  }

  @playing = none
}

fn pass_time(seconds: F64) {
  began = await Window.next_frame()
  while @share < 1.0 {
    now = await Window.next_frame()
    @share = min((now - began) / 1000.0 / seconds, 1.0)
  }
}

pub fn skip() {
  start.stop()
  @playing = none
}
