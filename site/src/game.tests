import ./helpers { at }

test "a long game can be taken back to its start, through every bed that it had" {
  set_time_limit(120s)
  var game = Game(:fortnight(0)), earlier = List<Game>()
  for _ in 0..1001 {
    earlier.push(game)
    expect game.flop(:onto(at("A5"))) is not none
  }

  for was in reverse earlier { expect game.take_back() and game == was }
  expect not game.take_back() and game == Game(:fortnight(0))
}

test "a wait counts as a flop, can win the night, and can be taken back" {
  var game = Game(:fortnight(6))
  _ = game.flop(:onto(at("C3")))
  was = copy game
  expect game.flop(:wait) is not none and game.flops.size == 2 and game.win() is not none
  expect game.flop(:wait) is none and game.take_back() and game == was
}
