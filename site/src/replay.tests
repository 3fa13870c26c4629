import ./grid
import ./nights { nights }
import ./turn { flop_onto }

test "the first night's flop plays as a dive, a bounce, four rolls and your climb into bed" {
  turn = flop_onto(nights[0].bed(), nights[0].route()[0]) else panic("the flop was refused")
  expect beats_of(turn) == [:dive, :bounce, :roll(3), :roll(4), :roll(5), :roll(6), :climb_in]
}

// What mustn't jump between one beat and the next.
fn places(shown: Scene) -> (List<Spot>, Spot, List<F64>) {
  (shown.figures.map(figure => figure.spot), shown.blanket, shown.surface.sag)
}

test "each beat starts where the last one ended, and the last ends at the real bed" {
  bed = nights[each(0..nights.size)].bed()
  for square in grid.all_squares() {
    turn = flop_onto(bed, square) else continue
    var last = still(bed)
    for beat in beats_of(turn) {
      expect places(scene_during(turn, beat, 0.0)) == places(last)
      last = scene_during(turn, beat, 1.0)
    }

    expect places(last) == places(still(turn.after()))
  }
}
