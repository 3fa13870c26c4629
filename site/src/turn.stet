// One whole flop, from your landing to the last roll.
import ./bed { Bed, Sleeper }
import ./bounce { after_bounce, flight_of, is_bumped, is_jolted, is_spared }
import ./family { Member }
import ./grid { Square }
import ./roll { after_roll }

// A wait is a flop on no square, so it has no bounce.
pub type Flop = onto(square: Square) | wait

pub fn Flop.square(self) -> Square? {
  if self is :onto(square) { square } else { none }
}

// The first of `stages` is the bed after the bounce. One more follows for each sleeper's chance to
// roll, so each of them feels the sag that the earlier rolls have left.
pub type Turn { pub readonly before: Bed, pub readonly flop: Flop, pub readonly stages: List<Bed> }
  claim @stages.size == @before.sleepers.size + 1
  claim every stage in @stages { stage.sleepers.size == @before.sleepers.size }
  // Each sleeper has one chance to roll, which bumps nobody and moves nobody else.
  claim every chance in 0..@before.sleepers.size {
    moves_only(chance, @stages[chance], @stages[chance + 1])
  }

spec fn moves_only(index: Int, before: Bed, after: Bed) -> Bool {
  after.sleepers.size == before.sleepers.size and every i, was in before.sleepers {
    now = after.sleepers[i]
    now.who == was.who
      and now.bumps_left == was.bumps_left
      and (i == index or now.square == was.square)
  }
}

pub fn Turn.after(self) -> read Bed {
  claim result == @stages[@before.sleepers.size]

  @stages[@stages.size - 1]
}

pub fn Turn.bumped(self) -> List<Member> {
  who_changed(@before, @stages[0], (was, now) => was.bumps_left != now.bumps_left)
}

pub fn Turn.spared(self) -> List<Member> {
  claim match @flop {
    :onto(square) =>
      result == @before.sleepers.filter(it => is_spared(it, @before, square)).map(it => it.who)
    :wait => result.is_empty()
  }

  :onto(square) = @flop else return []
  @before.sleepers
    .filter(it => @before.blanket.covers(it.square) and is_jolted(it.square, @before, square))
    .map(it => it.who)
}

pub fn Turn.bounced(self) -> List<Member> {
  who_changed(@before, @stages[0], (was, now) => was.square != now.square)
}

pub fn Turn.rolled(self) -> List<Member> {
  who_changed(@stages[0], @after(), (was, now) => was.square != now.square)
}

fn who_changed(before: Bed, after: Bed, differs: fn(Sleeper, Sleeper) -> Bool) -> List<Member> {
  var changed = List<Member>()
  for i, was in before.sleepers {
    if differs(was, after.sleepers[i]) { changed.push(was.who) }
  }

  changed
}

// Returns none if someone is lying there, or if the night is over.
pub fn flop_onto(bed: Bed, flop: Square) -> Turn? {
  claim (result is none) == (not bed.is_free(flop) or bed.outcome() != :unsettled)
  claim if result is some(turn) {
    turn.before == bed
      and turn.flop == :onto(flop)
      and turn.stages[0] == after_bounce(bed, flop)
      and every i in 0..bed.sleepers.size { turn.stages[i + 1] == after_roll(turn.stages[i], i) }
  }

  // Nobody ends up more than one roll from where the bounce left them.
  claim if result is some(turn) {
    every i, was in bed.sleepers {
      now = turn.after().sleepers[i]
      now.who == was.who and now.square.steps_to(flight_of(was, bed, flop).to) <= 1
    }
  }

  // The number above a sleeper goes down by one if they're bumped, and otherwise stays as it is.
  claim if result is some(turn) {
    every i, was in bed.sleepers {
      lost = if is_bumped(was, bed, flop) { 1 } else { 0 }
      turn.after().sleepers[i].bumps_left == was.bumps_left - lost
    }
  }

  if not bed.is_free(flop) or bed.outcome() != :unsettled { return none }
  Turn { before: bed, flop: :onto(flop), stages: rolls_from(after_bounce(bed, flop)) }
}

// Returns none if nobody would roll, or if the night is over.
pub fn wait_on(bed: Bed) -> Turn? {
  spec nobody_rolls = every i in 0..bed.sleepers.size { after_roll(bed, i) == bed }
  claim (result is none) == (nobody_rolls or bed.outcome() != :unsettled)
  claim if result is some(turn) {
    turn.before == bed
      and turn.flop == :wait
      and turn.stages[0] == bed
      and every i in 0..bed.sleepers.size { turn.stages[i + 1] == after_roll(turn.stages[i], i) }
  }

  // Nobody is bumped or woken, or ends up more than one roll away.
  claim if result is some(turn) {
    turn.after().outcome() != :woken and every i, was in bed.sleepers {
      now = turn.after().sleepers[i]
      now.who == was.who
        and now.bumps_left == was.bumps_left
        and now.square.steps_to(was.square) <= 1
    }
  }

  if bed.outcome() != :unsettled { return none }
  turn = Turn { before: bed, flop: :wait, stages: rolls_from(bed) }
  if turn.after() == bed { none } else { turn }
}

pub fn turn_of(bed: Bed, flop: Flop) -> Turn? {
  match flop {
    :onto(square) => flop_onto(bed, square)
    :wait => wait_on(bed)
  }
}

// The bed as it starts, and then after each sleeper's chance to roll.
fn rolls_from(take start: Bed) -> List<Bed> {
  spec first = start
  size = start.sleepers.size
  var stages: List<Bed> = [start]
  for index in 0..size {
    invariant stages.size == index + 1 and stages[0] == first
    invariant every stage in stages { stage.sleepers.size == size }
    invariant every i in 0..index { stages[i + 1] == after_roll(stages[i], i) }
    invariant (stages[index] == first) == every i in 0..index { after_roll(first, i) == first }
    invariant every i in 0..index { moves_only(i, stages[i], stages[i + 1]) }
    invariant every i, landed in stages[0].sleepers {
      now = stages[index].sleepers[i]
      now.who == landed.who
        and now.bumps_left == landed.bumps_left
        and now.square.steps_to(landed.square) <= (if i < index { 1 } else { 0 })
    }

    stages.push(after_roll(stages[index], index))
  }

  stages
}

// Whether a sleeper moves between one stage of a turn and the next.
spec fn rolls_at(turn: Turn, index: Int, stage: Int) -> Bool {
  require 0 <= index < turn.before.sleepers.size, 0 <= stage < turn.before.sleepers.size

  turn.stages[stage].sleepers[index].square != turn.stages[stage + 1].sleepers[index].square
}

// Take any two rolls of one flop. They're made by different sleepers, one after the other, and the
// heavier goes first.
pub proof fn heavier_rolls_first(bed: Bed, flop: Flop, one: Int, other: Int) {
  require 0 <= one < bed.sleepers.size, 0 <= other < bed.sleepers.size
  claim if turn_of(bed, flop) is some(turn) {
    every first in 0..bed.sleepers.size {
      every second in 0..bed.sleepers.size {
        if rolls_at(turn, one, first) and rolls_at(turn, other, second) {
          is_heavier = bed.sleepers[one].who.weight > bed.sleepers[other].who.weight
          (first == second) == (one == other) and (not is_heavier or first < second)
        }
      }
    }
  }
}

// A flop across the bed from someone can't wake them, whatever it sets off.
pub proof fn distant_sleepers_are_safe(bed: Bed, flop: Square) {
  claim if flop_onto(bed, flop) is some(turn) {
    every i, was in bed.sleepers {
      is_distant =
        (was.square.column - flop.column).abs() > 3 or (was.square.row - flop.row).abs() > 3
      if is_distant { turn.after().sleepers[i].bumps_left == was.bumps_left }
    }
  }
}

// The harm that a player would never forgive: someone wakes although their number was above one,
// or although they were tucked in.
pub proof fn nobody_wakes_early(bed: Bed, flop: Square) {
  claim if flop_onto(bed, flop) is some(turn) {
    every i, was in bed.sleepers {
      if was.bumps_left > 1 or bed.blanket.covers(was.square) {
        not turn.after().sleepers[i].is_awake()
      }
    }
  }
}
