import ./bed { Blanket }
import ./deal { Deal, Kind, Number }
import ./dealer { Dealt }
import ./helpers { bed_after }
import ./sketch
import ./turn { wait_on }

// These flops have to leave a crowded bed, on which someone would roll.
fn allows_wait(kind: Kind, number: Number, names: Str) -> Bool {
  puzzle = Puzzle.dealt(Dealt(Deal { kind, number }))
  bed = bed_after(puzzle.first_bed(), names)
  expect idle_square(bed) is none and wait_on(bed) is not none
  allowed_turn(puzzle, bed, :wait) is not none
}

test "a wait can't start a win at par on a dealt night" {
  // On Calm 259 a flop beside someone under the blanket does the same as the wait.
  (kind, number) =
    each((Kind.calm, 209), (Kind.calm, 259), (Kind.restless, 244), (Kind.rowdy, 9929))
  expect not allows_wait(kind, number, "")
}

test "a wait can't be the only way to win, since a hint would then say that there's none" {
  bed = sketch.bed_from(
    """
      [.]   .    .    C!   .    .    .
       .   (M!)  .   (.)  (D!)  .   (I!)
       .    .    .    .    .    .    .
       .    .    .    .    .    .    .
       .   (B!)  .    .   (O!)  .   (P!)
      """,
    Blanket { column: 0, row: 2 },
  )
  expect wait_on(bed)?.after().outcome() == :settled and not wins_within(bed, 4)
  expect allowed_turn(:fortnight(0), bed, :wait) is none
}

test "a wait can't lead to a quicker win than every flop on a square" {
  names = "E4 D1 E1 E1 E1 D4 B5 B5 A2 E4"
  bed = bed_after(Dealt(Deal { kind: :restless, number: 1965 }).layout.bed, names)
  waited = wait_on(bed) else panic("nobody rolled")
  expect wins_within(waited.after(), 2) and not wins_within(bed, 3)
  expect not allows_wait(:restless, 1965, names)
}

test "a wait on a crowded bed is allowed if it's no shortcut, even one that wins or keeps to par" {
  expect allows_wait(:calm, 36, "") and allows_wait(:calm, 44, "")
  expect allows_wait(:calm, 522, "B1") and allows_wait(:restless, 244, "F3")
}
