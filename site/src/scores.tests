import ./dealer { Dealt }
import ./game { Game }

fn win_at_par(edit scores: Scores, kind: Kind, number: Number) {
  var game = Game(:dealt(Dealt(Deal { kind, number })))
  for square in game.puzzle.route() { _ = game.flop(:onto(square)) }
  scores.record(game.win() else panic("the route didn't win"))
}

test "a dealt night's win counts once, for that night and its kind alone" {
  var scores = Scores()
  for number in [1, 3, 3, 9999] { win_at_par(edit scores, :calm, number) }
  expect scores.progress(:calm) == Progress { won: 3, stars: 9, first_unwon: 2 }
  expect scores.progress(:restless) == Progress { won: 0, stars: 0, first_unwon: 1 }
  expect scores.total_stars() == 0 and scores.first_unwon() == 0
}

test "stars go by each kind's own par" {
  scores = Scores { best: Map.of(Kind.all, kind => ("{kind.label} 7", 5)) }
  expect Kind.all.map(kind => scores.progress(kind).stars) == [1, 2, 2]
}

test "no number is left once all 9999 are won" {
  var scores = Scores()
  for number in 1..=9999 { scores.best["Rowdy {number}"] = 4 }
  expect scores.progress(:rowdy) == Progress { won: 9999, stars: 29997, first_unwon: none }
}

test "stars drop after par, and again after two more flops" {
  expect [2, 3, 4, 5, 50].map(flops => stars_for(flops, nights[2].par())) == [3, 2, 2, 1, 1]
}
