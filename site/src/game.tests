import ./helpers { at }

test "a long game can be taken back to its start, through every bed that it had" {
  set_time_limit(120s)
  var game = Game(:fortnight(0)), earlier = List<Game>()
  for _ in 0..1001 {
    earlier.push(game)
    expect game.flop(at("A5")) is not none
  }

  for was in reverse earlier { expect game.take_back() and game == was }
  expect not game.take_back() and game == Game(:fortnight(0))
}
