import ./helpers { at }
import ./nights { nights }

test "following the hints wins any night, after any flops, as soon as they promise" (
  night: u8,
  flops: List<u8>,
) {
  set_time_limit(120s)
  squares = grid.all_squares()
  var games: List<Game> = [Game(Int(night) % nights.size)]
  for number in flops {
    var game = copy games[games.size - 1]
    if game.flop(squares[Int(number) % squares.size]) is not none { games.push(game) }
  }

  var game = copy games[games.size - 1]
  if game.bed.outcome() == :settled { return }
  if hint_for(game) is :go_back(count) { game = copy games[games.size - 1 - count] }
  :flop(_, promised) = hint_for(game) else panic("going back didn't help")
  for done in 0..promised {
    :flop(square, left) = hint_for(game) else panic("the hints led nowhere")
    expect left == promised - done and game.flop(square) is not none
  }

  expect game.bed.outcome() == :settled
}

test "a hint goes on from A4 on the thirteenth night, which is as good as the stored first flop" {
  var game = Game(12)
  _ = game.flop(at("A4"))
  expect hint_for(game) == :flop(at("B3"), 4)
}
