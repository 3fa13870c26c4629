// Who is lying where, and what that does to the mattress.
import ./family { Member }
import ./grid { Square, columns, rows }

// A sleeper's hollow fades to nothing this many steps away.
pub const hollow_reach = 3

pub const blanket_columns = 3
pub const blanket_rows = 2

// `bumps_left` is the number that's shown above them.
pub data Sleeper { who: Member, square: Square, bumps_left: Size }

pub fn Sleeper.is_awake(self) -> Bool {
  claim result == (@bumps_left < 1)

  @bumps_left == 0
}

pub fn Sleeper.effect_on(self, square: Square) -> Int {
  @who.weight * max(0, hollow_reach - @square.steps_to(square))
}

// The blanket's top left square. All of it stays on the bed.
pub data Blanket { column: Int, row: Int }
  where 0 <= column <= columns - blanket_columns and 0 <= row <= rows - blanket_rows

pub fn Blanket.covers(self, square: Square) -> Bool {
  claim result == (square.column - @column is 0 | 1 | 2 and square.row - @row is 0 | 1)

  @column <= square.column < @column + blanket_columns and @row <= square.row < @row + blanket_rows
}

pub fn are_apart(sleepers: [Sleeper]) -> Bool {
  claim result == every later, one in sleepers {
    every earlier in 0..later { sleepers[earlier].square != one.square }
  }

  every i in 0..sleepers.size {
    every j in 0..sleepers.size { i == j or sleepers[i].square != sleepers[j].square }
  }
}

spec fn is_heaviest_first(sleepers: [Sleeper]) -> Bool {
  every later, one in sleepers {
    every earlier in 0..later { sleepers[earlier].who.weight >= one.who.weight }
  }
}

// Your space is the pillow at the top of `your_column`, and the square below it.
pub type Bed {
  pub readonly sleepers: List<Sleeper>,
  pub readonly pillows: List<Square>,
  pub readonly your_column: Int,
  pub readonly blanket: Blanket,
}
  // Nobody ever lies on top of anybody else.
  claim are_apart(@sleepers)
  // They roll in the order that they're listed.
  claim is_heaviest_first(@sleepers)

pub fn Bed.new(
  take sleepers: List<Sleeper>,
  take pillows: List<Square>,
  your_column: Int,
  blanket: Blanket,
) -> Bed {
  proved require are_apart(sleepers)
  proved require is_heaviest_first(sleepers)

  Bed { sleepers, pillows, your_column, blanket }
}

pub fn Bed.sag_at(self, square: Square) -> Int {
  claim result == @sleepers.sum(it => it.who.weight * hollow_depth(it.square.steps_to(square)))
  claim result >= 0

  @sleepers.sum(sleeper => sleeper.effect_on(square))
}

// The shape of a hollow, in the words of the page's help.
spec fn hollow_depth(steps: Int) -> Int {
  match steps {
    0 => 3
    1 => 2
    2 => 1
    else => 0
  }
}

pub fn Bed.sleeper_at(self, square: Square) -> Sleeper? {
  claim every it in @sleepers { (result == it) == (it.square == square) }
  claim (result is none) == @is_free(square)

  @sleepers.first_where(sleeper => sleeper.square == square)
}

pub fn Bed.is_free(self, square: Square) -> Bool {
  claim result == not any it in @sleepers {
    it.square.column == square.column and it.square.row == square.row
  }

  @sleepers.all(sleeper => sleeper.square != square)
}

pub fn Bed.has_pillow(self, square: Square) -> Bool {
  claim result == any pillow in @pillows { pillow == square }

  @pillows.has(square)
}

pub fn Bed.is_yours(self, square: Square) -> Bool {
  square.column == @your_column and square.row <= 1
}

pub fn Bed.heads_on_pillows(self) -> Int { @sleepers.count(sleeper => @has_pillow(sleeper.square)) }

pub fn Bed.in_your_space(self) -> List<Member> {
  @sleepers.filter(sleeper => @is_yours(sleeper.square)).map(sleeper => sleeper.who)
}

pub fn Bed.woken(self) -> List<Member> {
  @sleepers.filter(sleeper => sleeper.is_awake()).map(sleeper => sleeper.who)
}

pub type Outcome = unsettled | settled | woken

pub fn Bed.outcome(self) -> Outcome {
  claim (result == :woken) == any it in @sleepers { it.bumps_left == 0 }
  claim (result == :settled) == every it in @sleepers {
    it.bumps_left > 0
      and @pillows.has(it.square)
      and not (it.square.column == @your_column and it.square.row <= 1)
  }

  if @sleepers.any(it => it.is_awake()) { return :woken }
  is_settled = @sleepers.all(it => @has_pillow(it.square) and not @is_yours(it.square))
  if is_settled { :settled } else { :unsettled }
}

// The panel never ticks all three goals on a night that isn't won, or leaves one open on a win.
pub proof fn goals_agree_with_outcome(bed: Bed) {
  claim (bed.outcome() == :woken) == not bed.woken().is_empty()
  claim (bed.outcome() == :settled)
    == (bed.heads_on_pillows() == bed.sleepers.size
      and bed.in_your_space().is_empty()
      and bed.woken().is_empty())
}
