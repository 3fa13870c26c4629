// Short ways to say the things that every part of the picture draws.
import browser
import math { tau }
import ./onlooker { Word }
import ../surface { Point }

pub const ink = "#2b2140"

pub fn oval(pen: CanvasRenderingContext2D, x: F64, y: F64, across: F64, down: F64, color: Str) {
  pen.fill_style = color
  pen.begin_path()
  pen.ellipse(x, y, across, down, 0, 0, tau)
  pen.fill()
}

pub fn disc(pen: CanvasRenderingContext2D, x: F64, y: F64, radius: F64, color: Str) {
  oval(pen, x, y, radius, radius, color)
}

// A patch of light or shade that fades to nothing at its edge. `rgb` is like "255 200 0".
pub fn glow(pen: CanvasRenderingContext2D, x: F64, y: F64, radius: F64, rgb: Str, strength: F64) {
  fade = pen.create_radial_gradient(x, y, 0, x, y, radius)
  fade.add_color_stop(0, "rgb({rgb} / {strength.to_fixed(3)})")
  fade.add_color_stop(1, "rgb({rgb} / 0)")
  pen.fill_style = fade
  pen.fill_rect(x - radius, y - radius, radius * 2.0, radius * 2.0)
}

// `path` is written as in SVG, here and in `line`.
pub fn shape(pen: CanvasRenderingContext2D, path: Str, color: Str) {
  pen.fill_style = color
  pen.fill(Path2D(path))
}

pub fn line(pen: CanvasRenderingContext2D, path: Str, color: Str, width: F64) {
  pen.stroke_style = color
  pen.line_width = width
  pen.line_cap = :round
  pen.line_join = :round
  pen.stroke(Path2D(path))
}

// Writes text with its middle at the point. A halo keeps it readable on whatever is behind it.
pub fn write(
  pen: CanvasRenderingContext2D,
  text: Str,
  x: F64,
  y: F64,
  size: F64,
  color: Str,
  halo: Str? = none,
) {
  pen.font = "700 {size.to_fixed(1)}px ui-rounded, 'Trebuchet MS', system-ui, sans-serif"
  pen.text_align = :center
  pen.text_baseline = :middle
  if halo is some(halo_color) {
    pen.stroke_style = halo_color
    pen.line_width = size / 4.0
    pen.stroke_text(text, x, y)
  }

  pen.fill_style = color
  pen.fill_text(text, x, y)
  transform = pen.get_transform()
  at = transform.transform_point(x: x, y: y)
  scale = transform.a.hypot(transform.b)
  onlooker.note(Word { text, at: Point { x: at.x, y: at.y }, size: size * scale })
}

// Runs `draw` with the origin moved to the point, and then puts the pen back as it was.
pub fn placed(
  pen: CanvasRenderingContext2D,
  x: F64,
  y: F64,
  draw: fn(),
  turn: F64 = 0.0,
  size: F64 = 1.0,
) {
  pen.save()
  pen.translate(x, y)
  pen.rotate(turn)
  pen.scale(size, size)
  draw()
  pen.restore()
}
