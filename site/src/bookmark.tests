import ./helpers { at }

test "a night that was kept before there were waits reopens, and is written as it was" {
  text = `{"night":"Too much cake","flops":[{"column":1,"row":0},{"column":1,"row":2}]}`
  game = json.decode<Bookmark>(text).reopen() else panic("it didn't reopen")
  expect game.flops == [:onto(at("B1")), :onto(at("B3"))] and json.encode(bookmark_of(game)) == text
}

test "a wait is kept as a flop with no square" {
  text = `{"night":"Tucked in","flops":[null,{"column":0,"row":2}]}`
  game = json.decode<Bookmark>(text).reopen() else panic("it didn't reopen")
  expect game.flops == [:wait, :onto(at("A3"))] and json.encode(bookmark_of(game)) == text
}

test "a kept wait that the rules refuse isn't reopened" {
  expect Bookmark { night: "Featherweights", flops: [none] }.reopen() is not none
  expect Bookmark { night: "Featherweights", flops: [none, none] }.reopen() is none
  crowded = Puzzle.dealt(Dealt(Deal { kind: :calm, number: 209 }))
  expect Bookmark { night: "Calm 209", flops: [none] }.reopen_on(crowded) is none
}
