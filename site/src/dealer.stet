// Makes the bed that a name stands for. People keep scores and links, so a change here mustn't
// alter which numbers are drawn from the dice, or what's made of them. dealer.tests would notice.
import random { Rng }
import ./bed { Bed, Blanket, Sleeper, are_apart, blanket_columns, blanket_rows }
import ./deal { Deal, Kind, last_number }
import ./fairness { has_true_par, is_fair }
import ./family { Member }
import ./grid { Square, columns, rows }
import ./turn { Turn, flop_onto }

// `route` is a shortest way to win.
pub data Layout { bed: Bed, route: List<Square> }

pub type Dealt { pub readonly deal: Deal, pub readonly layout: Layout }
  // It's the one bed that its name gives.
  claim @layout == lay_out(@deal)
  claim is_fair(@layout.bed, @layout.route, @deal.kind)
  claim has_true_par(@layout.bed, @deal.kind.par)

// This can take most of a second.
pub fn Dealt.new(deal: Deal) -> Dealt {
  claim result.deal == deal

  Dealt { deal, layout: lay_out(deal) }
}

fn lay_out(deal: Deal) -> Layout {
  claim is_fair(result.bed, result.route, deal.kind)

  var dice = random.new(deal.kind.par * (last_number + 1) + deal.number)
  loop {
    layout = propose(deal.kind, edit dice) else continue
    if is_fair(layout.bed, layout.route, deal.kind) { return layout }
  }
}

// Few random beds can be won at all. So this flops at random first, and then puts a pillow wherever
// someone has ended up. That spoils the route if the pillow catches someone else on their way.
fn propose(kind: Kind, edit dice: Rng) -> Layout? {
  start = scatter(kind, edit dice)
  var bed = start, route = List<Square>()
  for _ in 0..kind.par {
    (square, turn) = try lively_flop(bed, edit dice)
    route.push(square)
    bed = turn.after()
  }

  var pillows = start.pillows
  for sleeper in bed.sleepers {
    if not start.has_pillow(sleeper.square) { pillows.push(sleeper.square) }
  }

  // Yours goes where no other is in your space, and spares make up the four at the headboard.
  bare = headboard().filter(square => not pillows.has(square))
  yours = try dice.choice(bare.filter(it => not pillows.has(Square { column: it.column, row: 1 })))
  pillows.push(yours)
  spares = max(0, 4 - pillows.count(it => it.row == 0))
  pillows.append(dice.sample(bare.filter(it => it != yours), spares))
  pillows.sort_by(it => (it.row, it.column))
  Layout { bed: Bed(start.sleepers, pillows, yours.column, start.blanket), route }
}

// One to three of the family lie on pillows at the headboard, and the rest anywhere. Your column is
// chosen later.
fn scatter(kind: Kind, edit dice: Rng) -> Bed {
  pillows = dice.sample(headboard(), dice.between(1, 3))
  elsewhere = grid.all_squares().filter(square => not pillows.has(square))
  var places = pillows + dice.sample(elsewhere, Member.all.size - pillows.size)
  dice.shuffle(edit places)
  on_edge = dice.sample(Member.all, kind.on_edge)
  sleepers = Member.all.map(who => Sleeper {
    who,
    square: places[Int(who)],
    bumps_left: if on_edge.has(who) { 1 } else { who.bumps },
  })

  blanket = Blanket {
    column: dice.between(0, columns - blanket_columns),
    row: dice.between(0, rows - blanket_rows),
  }

  if not are_apart(sleepers) { panic("two sleepers share a square") }
  Bed(sleepers, pillows, 0, blanket)
}

// A random flop that bounces someone and wakes nobody, if there is one.
fn lively_flop(bed: Bed, edit dice: Rng) -> (Square, Turn)? {
  var squares = grid.all_squares().filter(
    square => bed.is_free(square)
      and bed.sleepers.any(it => it.who.bounce > 0 and it.square.touches(square))
  )
  while not squares.is_empty() {
    square = squares.swap_remove(dice.below(squares.size))
    turn = try flop_onto(bed, square)
    if turn.after().outcome() != :woken and not turn.bounced().is_empty() { return (square, turn) }
  }

  none
}

fn headboard() -> List<Square> { grid.all_squares().filter(square => square.row == 0) }
