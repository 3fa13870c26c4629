import ./bed { Blanket }
import ./helpers { at, bed_after, bed_of, roll_call }

test "the lighter of two sleepers rolls toward the heavier, by one square" {
  expect roll_call(bed_after(bed_of("D . . C . . [.]"), "G5")) == ["Dad A1 4", "Crumpet C1 3"]
}

test "nobody feels a hollow from four steps away" {
  expect roll_call(bed_after(bed_of("D . . . C . [.]"), "G5")) == ["Dad A1 4", "Crumpet E1 3"]
}

test "a pillow holds a sleeper on a slope" {
  expect roll_call(bed_after(bed_of("D . (C) . . . [.]"), "G5")) == ["Dad A1 4", "Crumpet C1 3"]
}

test "two children together outweigh Dad, but two who only match him don't" {
  expect roll_call(bed_after(bed_of("D . (I) [.]\n. (O)"), "G5"))[0] == "Dad B1 4"
  expect roll_call(bed_after(bed_of("D . (B) [.]\n. (O)"), "G5"))[0] == "Dad A1 4"
}

test "between equally low squares, up wins, and then left, right and down" {
  expect roll_call(bed_after(bed_of("D . [.]\n. C"), "G5"))[1] == "Crumpet B1 3"
  expect roll_call(bed_after(bed_of(". C [.]\nD"), "G5"))[1] == "Crumpet A1 3"
  expect roll_call(bed_after(bed_of("C . [.]\n. D"), "G5"))[1] == "Crumpet B1 3"
}

test "the heavier of two sleepers gets a square that both would roll to, on either side of it" {
  expect roll_call(bed_after(bed_of(". (D) . [.]\nP . C\n(M) (I) (B)"), "G5"))[4..]
    == ["Pip B2 2", "Crumpet C2 3"]
  expect roll_call(bed_after(bed_of(". (D) . [.]\nC . P\n(M) (I) (B)"), "G5"))[4..]
    == ["Pip B2 2", "Crumpet A2 3"]
}

test "each roll changes the sag that the next sleeper feels" {
  // Mum rolls away to Dad first, so her hollow no longer reaches the cat.
  bed = bed_of("D . . M . . C\n[.]")
  expect roll_call(bed_after(bed, "G5")) == ["Dad A1 4", "Mum C1 2", "Crumpet G1 3"]
}

test "each roll drags the blanket, which stops at the edge" {
  expect bed_after(bed_of("D . . C . . [.]"), "G5").blanket == Blanket { column: 3, row: 3 }
  expect bed_after(bed_of("D . C [.]\n.\nP"), "G5").blanket == Blanket { column: 3, row: 2 }
  expect bed_after(bed_of("C . . D . . [.]"), "G5").blanket == Blanket { column: 4, row: 3 }
}

test "someone who is bounced can then roll" {
  expect roll_call(bed_after(bed_of(". C . . . D [.]"), "A1")) == ["Dad F1 4", "Crumpet E1 2"]
}

fn spared(sketch: Str, name: Str) -> List<Member>? { flop_onto(bed_of(sketch), at(name))?.spared() }

test "the blanket spares someone who is flown into, but not someone whom nothing reaches" {
  expect spared("[.]\n.\n.\n. . . C D . M", "C4") == some([:dad])
  expect spared("[.]\n.\n.\n. . . C D . M", "C3") == some([])
}

test "you can't flop onto a sleeper, or once the night is over" {
  expect flop_onto(bed_of("D . [.]"), at("A1")) is none
  expect flop_onto(bed_of("(D) . [.]"), at("B1")) is none
  expect flop_onto(bed_after(bed_of("D! . [.]"), "B1"), at("G5")) is none
}

test "a wait lets everyone roll and drag the blanket, and bumps nobody" {
  turn = wait_on(bed_of("D! . . C! . . [.]")) else panic("the wait was refused")
  expect roll_call(turn.after()) == ["Dad A1 1", "Crumpet C1 1"]
  expect turn.after().blanket == Blanket { column: 3, row: 3 }
}

test "you can't wait if nobody would roll, or once someone has woken" {
  expect wait_on(bed_of("D . . . C . [.]")) is none
  expect wait_on(bed_after(bed_of("D . . C . . [.]"), "A2")) is not none
  expect wait_on(bed_after(bed_of("D! . . C . . [.]"), "A2")) is none
}
