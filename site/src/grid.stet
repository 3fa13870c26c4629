// The squares of the mattress. Row 0 is at the headboard.
import json { Json }

pub const columns = 7
pub const rows = 5

// No Square is off the mattress, so nobody can fall out of bed.
pub data Square { column: Int, row: Int } where 0 <= column < columns and 0 <= row < rows

pub Square is Json

// The ways to roll. When two are equally low, the earlier one wins.
pub table Direction | dx: Int | dy: Int {
  up                | 0       | -1
  left              | -1      | 0
  right             | 1       | 0
  down              | 0       | 1
}

pub fn square_at(column: Int, row: Int) -> Square? {
  if 0 <= column < columns and 0 <= row < rows { Square { column, row } } else { none }
}

// Every square, in reading order.
pub fn all_squares() -> List<Square> {
  claim result.size == 35
  claim every square: Square { result[7 * square.row + square.column] == square }

  List.filled_by(columns * rows, i => Square { column: i % columns, row: i / columns })
}

pub fn Square.shifted(self, dx: Int, dy: Int) -> Square? { square_at(@column + dx, @row + dy) }

pub fn Square.toward(self, direction: Direction) -> Square? { @shifted(direction.dx, direction.dy) }

// How many rolls it would take to get there. Neighbors are one step apart.
pub fn Square.steps_to(self, other: Square) -> Int {
  spec across = max(@column, other.column) - min(@column, other.column)
  spec down = max(@row, other.row) - min(@row, other.row)
  claim result == across + down
  claim (result == 0) == (self == other)
  claim (result == 1) == any way: Direction { @toward(way) == other }

  (@column - other.column).abs() + (@row - other.row).abs()
}

// Whether this is one of the eight squares around the other.
pub fn Square.touches(self, other: Square) -> Bool {
  claim result
    == (self != other and -1 <= @column - other.column <= 1 and -1 <= @row - other.row <= 1)

  max((@column - other.column).abs(), (@row - other.row).abs()) == 1
}

// A square is named as on a chessboard, with A1 at the top left.
pub fn Square.name(self) -> Text { @column_name() + @row_name() }

pub fn Square.column_name(self) -> Text { "{Char(u8(65 + @column))}" }

pub fn Square.row_name(self) -> Text { "{@row + 1}" }

pub fn square_named(name: Str) -> Square? { all_squares().first_where(it => it.name() == name) }
