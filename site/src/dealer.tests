import codec
import sha256 { Sha256 }
import ./words

// All that a player can see of a bed.
pub fn described(bed: Bed) -> List<Text> {
  grid.all_squares().map(square => words.describe_square(bed, square))
}

// This doesn't go by the page's wording, which is free to change.
fn fingerprint(beds: [Bed]) -> Text {
  var hash = Sha256()
  for bed in beds {
    for it in bed.sleepers { hash.add("{it.square.name()}{it.bumps_left}") }
    for square in grid.all_squares() {
      hash.add(if bed.has_pillow(square) { "o" } else { "." })
    }

    hash.add("{bed.your_column}{bed.blanket.column}{bed.blanket.row}\n")
  }

  codec.hex(hash.digest()[..8])
}

// Numbers 1 to 100, and 9999.
fn sample(kind: Kind) -> List<Bed> {
  List.filled_by(101, i => lay_out(Deal { kind, number: if i < 100 { i + 1 } else { 9999 } }).bed)
}

// If this fails, people's scores and links now stand for other beds. Undo the change, and leave
// these figures alone. slow/every_night.sh does the same for all 29,997.
test "a name gives the bed that it always has, and no two give the same" {
  set_time_limit(5m)
  samples = Kind.all.map(kind => sample(kind))
  expect samples.map(beds => fingerprint(beds))
    == ["a870e192b8cb58fe", "35d79b44c4dca0b1", "f397692d43a727c8"]
  expect Set.of(samples.flat_map(beds => beds.map(bed => described(bed)))).size == 303
}

test "the sleepers, the pillows, your column and the blanket all vary" {
  set_time_limit(5m)
  beds = sample(each(Kind.all))
  expect Set.of(beds.map(bed => bed.your_column)).size == 7
  expect Set.of(beds.map(bed => bed.blanket)).size >= 15
  expect Set.of(beds.map(bed => bed.pillows)).size >= 95
  expect Set.of(beds.map(bed => bed.pillows.size)).size == 3
  for i in 0..7 {
    expect Set.of(beds.map(bed => bed.sleepers[i].square)).size >= 15
  }
}

// Whether any run of this many flops, or fewer, wins. It shares nothing with the game's search.
fn wins_within(bed: Bed, flops: Int, edit hopeless: Set<(Bed, Int)>) -> Bool {
  if bed.outcome() == :settled { return true }
  if flops == 0 or not hopeless.put((bed, flops)) { return false }
  for square in grid.all_squares() {
    turn = flop_onto(bed, square) else continue
    if wins_within(turn.after(), flops - 1, edit hopeless) { return true }
  }

  false
}

test "a dealt night has all that's promised, and trying every flop finds its par" {
  set_time_limit(10m)
  (kind, par, on_edge) = each((Kind.calm, 2, 0), (Kind.restless, 3, 0), (Kind.rowdy, 4, 1))
  for bed in sample(kind) {
    expect bed.sleepers.map(it => it.who) == Member.all
    expect bed.sleepers.count(it => not bed.pillows.has(it.square)) >= 4
    unusual = bed.sleepers.filter(it => it.bumps_left != [4, 2, 5, 3, 3, 2, 3][Int(it.who)])
    expect unusual.size == on_edge and unusual.all(it => it.bumps_left == 1)

    pillows = Set.of(bed.pillows)
    expect 8 <= pillows.size <= 10 and pillows.size == bed.pillows.size
    expect bed.pillows.count(it => it.row == 0) >= 4
    expect pillows.has(Square { column: bed.your_column, row: 0 })
    expect not pillows.has(Square { column: bed.your_column, row: 1 })

    var hopeless = Set<(Bed, Int)>()
    expect not wins_within(bed, par - 1, edit hopeless)
    for square in grid.all_squares() {
      if bed.sleepers.any(it => it.square.touches(square)) { continue }
      turn = flop_onto(bed, square) else continue
      expect not wins_within(turn.after(), par - 1, edit hopeless)
    }

    expect wins_within(bed, par, edit hopeless)
  }
}
