import ./bed { Bed, Blanket, Sleeper }
import ./deal { Deal, Kind }
import ./dealer { Dealt }
import ./fortnight { nights }
import ./helpers { all_flops, at }
import ./turn { Flop }

test "following the hints wins any night, after any flops, as soon as they promise" (
  night: u8,
  flops: List<u8>,
) {
  set_time_limit(120s)
  choices = all_flops()
  var game = Game(:fortnight(Int(night) % nights.size))
  for number in flops { _ = game.flop(choices[Int(number) % choices.size]) }
  expect_hints_to_win(game)
}

fn expect_hints_to_win(take game: Game) {
  if game.bed.outcome() == :settled { return }
  if hint_for(game) is :go_back(count) {
    for _ in 0..count { expect game.take_back() }
  }

  :flop(_, promised) = hint_for(game) else panic("going back didn't help")
  for done in 0..promised {
    :flop(square, left) = hint_for(game) else panic("the hints led nowhere")
    expect left == promised - done and game.flop(:onto(square)) is not none
  }

  expect game.bed.outcome() == :settled
}

test "a hint goes on from A4 on the thirteenth night, which is as good as the stored first flop" {
  var game = Game(:fortnight(12))
  _ = game.flop(:onto(at("A4")))
  expect hint_for(game) == :flop(at("B3"), 4)
}

// Tries every flop and a wait, and returns whether any leads to a win in just the flops that are
// left. If one does, the hint has to be such a flop. `known` has the answers for the beds that have
// been tried.
fn check_hints(
  game: Game,
  left: Int,
  edit known: Map<(List<Sleeper>, Blanket, Int), Bool>,
) -> Bool {
  if left == 0 { return game.bed.outcome() == :settled }
  key = (game.bed.sleepers, game.bed.blanket, left)
  if known.get(key) is some(can_win) { return can_win }
  var good = List<Flop>()
  for flop in all_flops() {
    var next = copy game
    if next.flop(flop) is not none and check_hints(next, left - 1, edit known) { good.push(flop) }
  }

  if not good.is_empty() {
    expect hint_for(game) is :flop(square, promised)
      and good.has(:onto(square))
      and promised == left
  }

  known[key] = not good.is_empty()
  not good.is_empty()
}

test "from every bed of every night that can still be won at par, the hint keeps to par" {
  set_time_limit(10m)
  game = Game(:fortnight(each(0..nights.size)))
  var known = Map<(List<Sleeper>, Blanket, Int), Bool>()
  expect check_hints(game, game.puzzle.par(), edit known)
}

test "after any first flop on any night, following the hints wins just when they promise" {
  set_time_limit(120s)
  night = each(0..nights.size)
  for first in all_flops() {
    var game = Game(:fortnight(night))
    if game.flop(first) is not none { expect_hints_to_win(game) }
  }
}

test "on a dealt night, hints keep to par where they can, and win after any first flop" {
  set_time_limit(5m)
  start = Game(:dealt(Dealt(Deal { kind: each(Kind.all), number: each(1, 9999) })))
  var known = Map<(List<Sleeper>, Blanket, Int), Bool>()
  expect check_hints(start, start.puzzle.par(), edit known)
  for first in all_flops() {
    var game = copy start
    if game.flop(first) is not none { expect_hints_to_win(game) }
  }
}
