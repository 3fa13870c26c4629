import ./fortnight { nights }
import ./helpers { all_flops }
import ./turn { flop_onto, turn_of, wait_on }

test "the first night's flop plays as a dive, a bounce, four rolls and your climb into bed" {
  at = nights[0].route()[0]
  turn = flop_onto(nights[0].bed(), at) else panic("the flop was refused")
  expect beats_of(turn)
    == [:dive(at), :bounce(at), :roll(3), :roll(4), :roll(5), :roll(6), :climb_in]
}

test "a wait plays as its rolls alone, and the first is heard with motion off" {
  turn = wait_on(nights[0].bed()) else panic("the wait was refused")
  expect beats_of(turn) == [:roll(4), :roll(6)] and main_beat(turn) == :roll(4)
}

// What mustn't jump between one beat and the next.
fn places(shown: Scene) -> (List<Spot>, Spot, List<F64>) {
  (shown.figures.map(figure => figure.spot), shown.blanket, shown.surface.sag)
}

test "each beat starts where the last one ended, and the last ends at the real bed" {
  bed = nights[each(0..nights.size)].bed()
  for flop in all_flops() {
    turn = turn_of(bed, flop) else continue
    var last = still(bed)
    for beat in beats_of(turn) {
      expect places(scene_during(turn, beat, 0.0)) == places(last)
      last = scene_during(turn, beat, 1.0)
    }

    expect places(last) == places(still(turn.after()))
  }
}
