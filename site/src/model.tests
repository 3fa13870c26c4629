// A second, plain version of the rules, written from the page's help and sharing none of the game's
// code. It moves people one at a time, on bare numbers.
import random
import ./bed { Bed, Blanket, Sleeper }
import ./family { Member }
import ./fortnight { nights }
import ./grid
import ./turn { flop_onto, wait_on }

const weights = [7, 6, 5, 4, 3, 2, 1]
const bounces = [0, 0, 1, 1, 1, 2, 2]

data Model {
  places: List<(Int, Int)>,
  bumps: List<Int>,
  pillows: List<(Int, Int)>,
  blanket: (Int, Int),
}

fn model_of(bed: Bed) -> Model {
  Model {
    places: bed.sleepers.map(it => (it.square.column, it.square.row)),
    bumps: bed.sleepers.map(it => Int(it.bumps_left)),
    pillows: bed.pillows.map(it => (it.column, it.row)),
    blanket: (bed.blanket.column, bed.blanket.row),
  }
}

fn Model.is_open(self, x: Int, y: Int) -> Bool {
  0 <= x < 7 and 0 <= y < 5 and not @places.has((x, y))
}

fn Model.sag(self, x: Int, y: Int) -> Int {
  var total = 0
  for i, place in @places {
    steps = (place.0 - x).abs() + (place.1 - y).abs()
    if steps < 3 { total += weights[i] * (3 - steps) }
  }

  total
}

// Returns those whom the blanket spared.
fn Model.land(edit self, x: Int, y: Int) -> List<Int> {
  start = copy @places
  var bumped = Set<Int>()
  for i, place in start {
    (dx, dy) = (place.0 - x, place.1 - y)
    if dx.abs() > 1 or dy.abs() > 1 { continue }
    bumped.add(i)
    for _ in 0..bounces[i] {
      next = (@places[i].0 + dx, @places[i].1 + dy)
      if @places.find(next) is some(other) { bumped.add(other) }
      if @is_open(next.0, next.1) { @places[i] = next }
    }
  }

  var spared = List<Int>()
  for i in bumped {
    is_tucked_in = 0 <= start[i].0 - @blanket.0 < 3 and 0 <= start[i].1 - @blanket.1 < 2
    if is_tucked_in { spared.push(i) } else { @bumps[i] -= 1 }
  }

  spared.sorted()
}

fn Model.roll(edit self, i: Int) {
  (x, y) = copy @places[i]
  if @bumps[i] == 0 or @pillows.has((x, y)) { return }
  ways = [(0, -1), (-1, 0), (1, 0), (0, 1)].filter(way => @is_open(x + way.0, y + way.1))
  (dx, dy) = ways.sorted_by(way => -@sag(x + way.0, y + way.1)).first() else return
  if @sag(x + dx, y + dy) <= @sag(x, y) { return }
  @places[i] = (x + dx, y + dy)
  if 0 <= @blanket.0 + dx <= 4 and 0 <= @blanket.1 + dy <= 3 {
    @blanket = (@blanket.0 + dx, @blanket.1 + dy)
  }
}

// Returns the bed that the wait leaves.
fn compare_wait(bed: Bed, edit model: Model) -> Bed {
  if bed.outcome() != :unsettled { return bed }
  was = copy model
  for i in 0..7 { model.roll(i) }
  rolled = Member.all.filter(who => model.places[Int(who)] != was.places[Int(who)])
  turn = wait_on(bed) else {
    expect rolled.is_empty()
    return bed
  }

  expect model_of(turn.after()) == model and turn.rolled() == rolled and not rolled.is_empty()
  expect turn.bumped() + turn.spared() + turn.bounced() == []
  turn.after()
}

fn compare_with_model(start: Bed, flops: [u8]) {
  var bed = start
  var model = model_of(bed)
  for number in flops {
    if number % 4 == 0 { bed = compare_wait(bed, edit model) }
    square = grid.all_squares()[Int(number) % 35]
    turn = flop_onto(bed, square) else continue
    bed = turn.after()
    expect model.land(square.column, square.row) == turn.spared().map(who => Int(who))
    for i in 0..7 { model.roll(i) }
    expect model_of(bed) == model
    expect grid.all_squares().all(it => bed.sag_at(it) == model.sag(it.column, it.row))
  }
}

test "any flops and waits on any night go as the plain version says" (night: u8, flops: List<u8>) {
  compare_with_model(nights[Int(night) % nights.size].bed(), flops)
}

test "flops and waits on a bed where everyone lies anywhere go as the plain version says" (
  seed: u32,
  blanket: Blanket,
  flops: List<u8>,
) {
  var dice = random.new(seed), squares = grid.all_squares()
  dice.shuffle(edit squares)
  sleepers =
    Member.all.map(who => Sleeper { who, square: squares[Int(who)], bumps_left: 1 + dice.below(9) })

  dice.shuffle(edit squares)
  compare_with_model(Bed(sleepers, squares[..8], 0, blanket), flops)
}
