// Soft sounds for each beat of a flop, made by the browser as they're needed.
import browser
import storage
import ./replay { Beat }
import ./turn { Turn }

// The lullaby's notes, in semitones above middle C, each with when it starts.
const lullaby = [(4, 0.0), (4, 0.2), (7, 0.4), (4, 1.0), (4, 1.2), (7, 1.4), (12, 2.0)]

// Each sleeper has a note of the pentatonic scale, so any run of rolls makes a tune.
const roll_notes = [-5, -3, 0, 2, 4, 7, 9]

live muted = storage.slot("mattress-muted", false)
pub live is_on = not @muted.value

pub fn toggle() { @muted.set(@is_on) }

// A browser allows sound only after a click or a key press, so this is made at the first flop.
var audio: AudioContext? = none

pub fn play_beat(turn: Turn, beat: Beat) {
  if not @is_on { return }
  if @audio is none and window.supports("AudioContext") { @audio = AudioContext() }
  context = @audio else return
  match beat {
    :dive(_) => slide(context, 620.0, 260.0, beat.seconds, loudness: 0.04)
    :bounce(_) => play_landing(context, turn)
    :roll(index) => chime(context, roll_notes[Int(turn.before.sleepers[index].who)], 0.0)
    :climb_in => {
      for (note, delay) in lullaby { chime(context, note + 12, delay) }
    }
  }
}

fn play_landing(context: AudioContext, turn: Turn) {
  slide(context, 150.0, 45.0, 0.35, loudness: 0.45)
  for who in turn.bounced() {
    pitch = 420.0 - 50.0 * F64(who.weight)
    slide(context, pitch, pitch * 2.4, 0.35, delay: 0.05, loudness: 0.08)
  }

  if turn.after().outcome() == :woken {
    slide(context, 700.0, 180.0, 0.8, delay: 0.35, loudness: 0.16)
  }
}

fn chime(context: AudioContext, semitones: Int, delay: F64) {
  pitch = 261.63 * (F64(semitones) / 12.0).exp2()
  slide(context, pitch, pitch, 0.8, delay: delay, loudness: 0.12)
}

// Plays one tone, which slides from one pitch to another as it fades.
fn slide(
  context: AudioContext,
  from: F64,
  to: F64,
  seconds: F64,
  delay: F64 = 0.0,
  loudness: F64 = 0.1,
) {
  start = context.current_time + delay
  tone = OscillatorNode(context, type: :triangle)
  tone.frequency.set_value_at_time(from, start)
  tone.frequency.exponential_ramp_to_value_at_time(to, start + seconds)
  volume = GainNode(context)
  volume.gain.set_value_at_time(0.001, start)
  volume.gain.exponential_ramp_to_value_at_time(loudness, start + 0.02)
  volume.gain.exponential_ramp_to_value_at_time(0.001, start + seconds)
  tone.connect(volume)
  volume.connect(context.destination)
  tone.start(start)
  tone.stop(start + seconds)
}
