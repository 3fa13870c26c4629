import ./helpers { at, bed_of }

test "the sag is the sum of everyone's hollows" {
  bed = bed_of("""
    . . . . . . [.]
    . D . O . .  .
    . . . . . .  .
    . . . . . .  .
    . . . . . .  C
    """)

  expect grid.all_squares().map(square => bed.sag_at(square)) == [
    7, 14, 10, 6, 3, 0, 0,
    14, 24, 20, 16, 6, 3, 0,
    7, 14, 10, 6, 3, 0, 1,
    0, 7, 0, 3, 0, 1, 2,
    0, 0, 0, 0, 1, 2, 3,
  ]
}

test "a sketch gives the sleepers, heaviest first, with their pillows and bumps" {
  bed = bed_of("(C) [.] M!\n(.) D")
  expect bed.sleepers == [
    Sleeper { who: :dad, square: at("B2"), bumps_left: 4 },
    Sleeper { who: :mum, square: at("C1"), bumps_left: 1 },
    Sleeper { who: :crumpet, square: at("A1"), bumps_left: 3 },
  ]
  expect bed.pillows == [at("A1"), at("B1"), at("A2")]
  expect bed.heads_on_pillows() == 1
  expect bed.in_your_space() == [:dad]
}

test "the night is won with every head on a pillow and your space clear" {
  expect bed_of("(D) (C) [.]").outcome() == :settled
  expect bed_of("(D) C [.]").outcome() == :unsettled
  expect bed_of("(D) (.) [C]").outcome() == :unsettled
  expect bed_of("(D) . [.]\n. . (C)").outcome() == :unsettled
  expect bed_of("(D) . [.]\n. . .\n. . (C)").outcome() == :settled
}

test "the blanket covers three squares by two" {
  blanket = Blanket { column: 1, row: 2 }
  covered = grid.all_squares().filter(square => blanket.covers(square))
  expect covered.map(square => square.name()) == ["B3", "C3", "D3", "B4", "C4", "D4"]
}
