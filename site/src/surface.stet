// The shape of the mattress, which turns a place on the bed into a point in the picture.
import ./bed { Bed }
import ./grid { Square, columns, rows }

// The picture is drawn at this size, and then scaled to fit the screen. Page hands its shape to
// style.css, as --picture-ratio.
pub const picture_width = 800.0
pub const picture_height = 730.0

// Where the mattress would be if nobody were on it.
const left = 43.0
const top = 122.0
const square_width = 102.0
const square_height = 98.0

// How far each unit of sag moves the sheet down the picture, and each unit of slope pulls it in.
const droop = 0.75
const pinch = 0.7

// A place on the bed, measured in squares from its top left corner.
pub data Spot { x: F64, y: F64 }

// A place in the picture.
pub data Point { x: F64, y: F64 }

pub fn middle_of(square: Square) -> Spot {
  Spot { x: F64(square.column) + 0.5, y: F64(square.row) + 0.5 }
}

// Where a spot would be if nobody were on the bed.
pub fn unsagged(spot: Spot) -> Point {
  Point { x: left + spot.x * square_width, y: top + spot.y * square_height }
}

pub fn mix(from: F64, to: F64, share: F64) -> F64 { from + (to - from) * share }

// The wave that spreads from a flop. It's only for show, and dies away as `age` goes from 0 to 1.
pub data Ripple { from: Spot, age: F64 }

fn Ripple.depth(self, x: F64, y: F64) -> F64 {
  distance = (x - @from.x).hypot(y - @from.y)
  strength = 60.0 * min(@age * 10.0, 1.0) * (1.0 - @age) * (1.0 - @age)
  strength * (distance * 1.9 - @age * 11.0 + 1.2).cos() / (1.0 + distance * distance * 0.4)
}

// `sag` has each square's, in reading order.
pub data Surface { sag: List<F64>, ripple: Ripple? = none }

pub fn surface_of(bed: Bed) -> Surface {
  Surface { sag: grid.all_squares().map(square => F64(bed.sag_at(square))) }
}

// The frame holds the edge up, so there's no sag beyond it.
pub fn Surface.sag_of(self, column: Int, row: Int) -> F64 {
  if grid.square_at(column, row) is none { 0.0 } else { @sag[row * columns + column] }
}

// The sag at any spot, blended from the four nearest squares.
fn Surface.depth(self, x: F64, y: F64) -> F64 {
  column = (x - 0.5).floor().to_int_clamped(-2, columns + 1)
  row = (y - 0.5).floor().to_int_clamped(-2, rows + 1)
  across = x - 0.5 - F64(column)
  upper = mix(@sag_of(column, row), @sag_of(column + 1, row), across)
  lower = mix(@sag_of(column, row + 1), @sag_of(column + 1, row + 1), across)
  mix(upper, lower, y - 0.5 - F64(row)) + (@ripple?.depth(x, y) else 0.0)
}

pub fn Surface.point(self, x: F64, y: F64) -> Point {
  slope = @depth(x + 0.5, y) - @depth(x - 0.5, y)
  Point {
    x: left + x * square_width + slope * pinch,
    y: top + y * square_height + @depth(x, y) * droop,
  }
}

pub fn Surface.at(self, spot: Spot) -> Point { @point(spot.x, spot.y) }
