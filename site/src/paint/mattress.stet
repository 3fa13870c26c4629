// The quilted mattress, whose squares are darker and lower the more they sag.
import browser
import ./pen { disc, glow, ink, line, shape, write }
import ../bed { Bed }
import ../grid { Square, columns, rows }
import ../surface { Point, Spot, Surface, middle_of, mix }

// The sag at which the sheet is as dark as it gets.
const darkest_sag = 50.0

// Numbers are written in white where the sag is at least this.
const dark_sag = 21

pub fn draw_mattress(pen: CanvasRenderingContext2D, surface: Surface) {
  draw_sides(pen, surface)
  for square in grid.all_squares() { draw_square(pen, surface, square) }
  for row in 1..rows {
    for column in 1..columns {
      button = surface.point(F64(column), F64(row))
      glow(pen, button.x, button.y, 20.0, "30 24 90", 0.3)
      disc(pen, button.x, button.y, 3.6, "#e9e6ff")
    }
  }
}

fn draw_sides(pen: CanvasRenderingContext2D, surface: Surface) {
  rim = outline(surface, 0.0, 0.0, F64(columns), F64(rows))
  pen.save()
  pen.translate(0, 44)
  line(pen, rim, "#7f86c4", 14.0)
  shape(pen, rim, "#7f86c4")
  pen.restore()
  line(pen, rim, "#eeedff", 14.0)
}

fn draw_square(pen: CanvasRenderingContext2D, surface: Surface, square: Square) {
  (x, y) = (F64(square.column), F64(square.row))
  depth = min(surface.sag_of(square.column, square.row) / darkest_sag, 1.0)
  edge = outline(surface, x, y, 1.0, 1.0)
  middle = surface.point(x + 0.5, y + 0.42)
  puff = pen.create_radial_gradient(middle.x, middle.y, 6, middle.x, middle.y, 82)
  puff.add_color_stop(0, sheet_color(depth, 0.0))
  puff.add_color_stop(1, sheet_color(depth, 9.0))
  pen.fill_style = puff
  pen.fill(Path2D(edge))
  line(pen, edge, sheet_color(depth, 15.0), 1.5)
}

fn sheet_color(depth: F64, shade: F64) -> Text {
  lightness = mix(88.0, 24.0, depth) - shade
  "hsl({mix(212.0, 256.0, depth).to_fixed(0)} {mix(56.0, 24.0, depth).to_fixed(0)}% {lightness.to_fixed(1)}%)"
}

// The path around a rectangle on the bed, bent to lie on the mattress.
pub fn outline(surface: Surface, x: F64, y: F64, width: F64, height: F64) -> Text {
  var path = "M{in_path(surface.point(x, y))}", at_x = x, at_y = y
  for (across, down) in [(width, 0.0), (0.0, height), (-width, 0.0), (0.0, -height)] {
    pieces = (across + down).abs().ceil().to_int_clamped(1, columns)
    (dx, dy) = (across / F64(pieces), down / F64(pieces))
    for _ in 0..pieces {
      from = surface.point(at_x, at_y)
      middle = surface.point(at_x + dx / 2.0, at_y + dy / 2.0)
      at_x += dx
      at_y += dy
      path.add(curve(from, middle, surface.point(at_x, at_y)))
    }
  }

  path + "Z"
}

// The piece of a path that passes through all three points.
fn curve(from: Point, middle: Point, to: Point) -> Text {
  control = Point {
    x: 2.0 * middle.x - (from.x + to.x) / 2.0,
    y: 2.0 * middle.y - (from.y + to.y) / 2.0,
  }

  "Q{in_path(control)} {in_path(to)}"
}

fn in_path(point: Point) -> Text { "{point.x.to_fixed(1)} {point.y.to_fixed(1)}" }

// Where the sag is written, in the square that has this middle.
pub fn corner_of(middle: Spot, surface: Surface) -> Point {
  surface.point(middle.x - 0.32, middle.y + 0.34)
}

// Each square's sag is written in its bottom left corner.
pub fn draw_sag_numbers(pen: CanvasRenderingContext2D, surface: Surface, bed: Bed, size: F64) {
  claim write.calls.size == 35
  claim before write(_, text, x, y) {
    square = grid.all_squares()[write.calls.size]
    text == "{bed.sag_at(square)}"
      and identical(Point { x, y }, corner_of(middle_of(square), surface))
  }

  for done, square in grid.all_squares() {
    invariant write.calls.size == done

    sag = bed.sag_at(square)
    corner = corner_of(middle_of(square), surface)
    is_dark = sag >= dark_sag and not bed.blanket.covers(square)
    (color, halo) = if is_dark { ("white", "#3c3a78") } else { (ink, "rgb(225 232 250 / 0.55)") }
    write(pen, "{sag}", corner.x, corner.y, size, color, halo: halo)
  }
}
