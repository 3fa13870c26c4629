import ./helpers { at, bed_of, roll_call }

test "a flop bumps the eight squares around it, and the lighter they are the further they fly" {
  bed = bed_of("""
    . . . . . . [B]
    . . D . O .  .
    . . C . P .  .
    . . . I M .  .
    """)

  expect roll_call(after_bounce(bed, at("D3"))) == [
    "Dad C2 3",
    "Mum E4 2",  // She's under the blanket.
    "Ivy D5 4",
    "Biscuit G1 3",
    "Otis F1 2",
    "Pip G3 1",
    "Crumpet A3 2",
  ]
}

test "the edge of the bed stops a flight" {
  expect roll_call(after_bounce(bed_of(". C . [.]"), at("C1"))) == ["Crumpet A1 2"]
  expect roll_call(after_bounce(bed_of(". C . [.]"), at("C2"))) == ["Crumpet B1 2"]
}

test "a sleeper stops a flight, and is bumped but not moved" {
  expect roll_call(after_bounce(bed_of(". C . O [.]"), at("A1"))) == ["Otis D1 2", "Crumpet C1 2"]
  expect roll_call(after_bounce(bed_of(". C O . [.]"), at("A1"))) == ["Otis C1 2", "Crumpet B1 2"]
}

test "coming down next to someone doesn't bump them" {
  expect roll_call(after_bounce(bed_of(". C . . O [.]"), at("A1"))) == ["Otis E1 3", "Crumpet D1 2"]
  expect roll_call(after_bounce(bed_of(". D O [.]"), at("A1"))) == ["Dad B1 3", "Otis C1 3"]
}

test "someone under the blanket is bounced without feeling it" {
  bed = bed_of("[.]\n.\n.\n. . . . C")
  expect roll_call(after_bounce(bed, at("F4"))) == ["Crumpet C4 3"]
}

test "someone wakes at exactly the number of bumps that they started with" {
  var bed = bed_of("(D) . [.]")
  for _ in 0..3 { bed = after_bounce(bed, at("B1")) }
  expect bed.woken().is_empty()
  expect after_bounce(bed, at("B1")).woken() == [:dad]
  expect after_bounce(bed, at("B1")).outcome() == :woken
}
