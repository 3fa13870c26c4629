// Spreads a turn out in time. The turn has already been decided, so this only shows it.
import math { pi, tau }
import ./bed { Bed }
import ./bounce
import ./grid { Square }
import ./scene { Scene, still }
import ./surface { Ripple, Spot, middle_of, mix }
import ./turn { Turn }

// A roll holds the sleeper's place in the bed's list.
pub table Beat       | seconds: F64 {
  dive(at: Square)   | 0.38
  bounce(at: Square) | 0.7
  roll(index: Int)   | 0.36
  climb_in           | 0.6
}

pub fn beats_of(turn: Turn) -> List<Beat> {
  var beats: List<Beat> = if turn.flop is :onto(at) { [:dive(at), :bounce(at)] } else { [] }
  for index in 0..turn.before.sleepers.size {
    if turn.stages[index] != turn.stages[index + 1] { beats.push(:roll(index)) }
  }

  if turn.after().outcome() == :settled { beats.push(:climb_in) }
  beats
}

// The one beat that's heard by someone who has turned motion off.
pub fn main_beat(turn: Turn) -> Beat {
  if turn.after().outcome() == :settled { return :climb_in }
  if turn.flop is :onto(at) { :bounce(at) } else { beats_of(turn)[0] }
}

// The bed whose numbers are shown during a beat. A roll's changes count once it's over.
pub fn bed_during(turn: Turn, beat: Beat) -> Bed {
  match beat {
    :dive(_) => turn.before
    :bounce(_) => turn.stages[0]
    :roll(index) => turn.stages[index]
    :climb_in => turn.after()
  }
}

// `share` is how much of the beat has gone by, from 0 to 1.
pub fn scene_during(turn: Turn, beat: Beat, share: F64) -> Scene {
  claim result.shows(bed_during(turn, beat))

  var shown = match beat {
    :dive(at) => Scene { ..still(turn.before), you: :flopping(middle_of(at), 1.0 - share * share) }
    :bounce(at) => bouncing(turn, at, share)
    :roll(index) => rolling(turn.stages[index], turn.stages[index + 1], index, share)
    :climb_in => Scene { ..still(turn.after()), you: :in_bed(1.0 - eased(share)) }
  }

  shown.bed = bed_during(turn, beat)
  shown
}

fn bouncing(turn: Turn, at: Square, share: F64) -> Scene {
  flight = min(share / 0.8, 1.0)
  var shown = between(turn.before, turn.stages[0], flight)
  shown.surface.ripple = Ripple { from: middle_of(at), age: share }
  shown.you = :flopping(middle_of(at), eased(max(0.0, (share - 0.3) / 0.7)))
  for i, was in turn.before.sleepers {
    now = turn.stages[0].sleepers[i]
    edit figure = shown.figures[i]
    if now.bumps_left < was.bumps_left and not now.is_awake() and flight < 1.0 {
      figure.mood = :startled
    }

    if now.square != was.square {
      figure.lift = (pi * flight).sin() * 46.0 * F64(was.who.bounce)
      figure.spin = (if now.square.column < was.square.column { -tau } else { tau }) * eased(flight)
    } else if bounce.is_jolted(was.square, turn.before, at) {
      figure.spin = 0.25 * (3.0 * tau * share).sin() * (1.0 - share)
    }
  }

  shown
}

fn rolling(before: Bed, after: Bed, index: Int, share: F64) -> Scene {
  var shown = between(before, after, eased(share))
  is_leftward = after.sleepers[index].square.column < before.sleepers[index].square.column
  shown.figures[index].spin = (if is_leftward { -tau } else { tau }) * eased(share)
  shown.tug = scene.Tug {
    hand: shown.figures[index].spot,
    stretch: min(2.0 * (pi * share).sin(), 1.0),
  }

  shown
}

// The later bed, with everything that moves put part of the way there.
fn between(before: Bed, after: Bed, share: F64) -> Scene {
  from = still(before)
  var shown = still(after)
  shown.you = :away
  shown.blanket = part_way(from.blanket, shown.blanket, share)
  for i, sag in from.surface.sag { shown.surface.sag[i] = mix(sag, shown.surface.sag[i], share) }
  for i, figure in from.figures {
    shown.figures[i].spot = part_way(figure.spot, shown.figures[i].spot, share)
  }

  shown
}

fn part_way(from: Spot, to: Spot, share: F64) -> Spot {
  Spot { x: mix(from.x, to.x, share), y: mix(from.y, to.y, share) }
}

// Starts and ends gently.
fn eased(share: F64) -> F64 { share * share * (3.0 - 2.0 * share) }
