// The wooden bed frame, and what's on and around it.
import browser
import ./pen { disc, glow, line, oval, placed, shape, write }
import ../grid { Square, columns, rows }
import ../surface { middle_of, picture_height, picture_width, unsagged }

const wood = "#8a5538"
const dark_wood = "#5c3526"
const light_wood = "#b0744b"
const brass = "#f3cf8a"
const bulb_colors = ["255 214 130", "255 150 160", "150 225 220"]

pub fn draw_headboard(pen: CanvasRenderingContext2D, clock: F64) {
  shape(pen, "M30 150 H770 V660 H30 Z", "#33202a")
  shape(pen, "M28 150 V66 Q200 66 280 34 Q400 -8 520 34 Q600 66 772 66 V150 Z", wood)
  line(pen, "M28 66 Q200 66 280 34 Q400 -8 520 34 Q600 66 772 66", light_wood, 9.0)
  shape(pen, "M58 150 V88 Q210 88 288 56 Q400 16 512 56 Q590 88 742 88 V150 Z", dark_wood)
  shape(pen, "M404 46 A19 19 0 1 0 419 73 A16 16 0 0 1 404 46 Z", brass)
  for x in [26.0, 774.0] {
    line(pen, "M{x} 150 V640", dark_wood, 30.0)
    draw_post(pen, x, 44.0, 104.0)
  }

  draw_fairy_lights(pen, clock)
}

// The columns' letters go along the headboard, and the rows' numbers down the left rail.
pub fn draw_square_names(pen: CanvasRenderingContext2D, size: F64) {
  for column in 0..columns {
    square = Square { column, row: 0 }
    write(pen, square.column_name(), unsagged(middle_of(square)).x, 102.0, size, brass)
  }

  for row in 0..rows {
    square = Square { column: 0, row }
    write(pen, square.row_name(), 24.0, unsagged(middle_of(square)).y + 8.0, size, brass)
  }
}

fn draw_post(pen: CanvasRenderingContext2D, x: F64, y: F64, height: F64) {
  line(pen, "M{x} {y + 16.0} v{height - 16.0}", wood, 26.0)
  line(pen, "M{x - 6.0} {y + 22.0} v{height - 28.0}", light_wood, 4.0)
  disc(pen, x, y - 6.0, 17.0, light_wood)
  disc(pen, x - 5.0, y - 11.0, 5.0, "#d59d6c")
}

// The lights hang in two swags, one on each side of the moon.
fn draw_fairy_lights(pen: CanvasRenderingContext2D, clock: F64) {
  for side in [-1.0, 1.0] {
    line(
      pen,
      "M{400.0 + side * 374.0} 50 Q{400.0 + side * 222.0} 115 {400.0 + side * 70.0} 20",
      "#2a1c26",
      2.0,
    )
    for bulb in 1..9 {
      along = F64(bulb) / 9.0
      x = 400.0 + side * (374.0 - 304.0 * along)
      y = 55.0 + 130.0 * along - 160.0 * along * along
      rgb = bulb_colors[bulb % 3]
      glow(pen, x, y, 24.0, rgb, 0.42 + 0.16 * (clock * 1.3 + F64(bulb) * 2.1 + side).sin())
      oval(pen, x, y, 4.0, 5.5, "rgb({rgb})")
    }
  }
}

// Leaves only the fairy lights, and the moonlight that falls through a window of four panes.
pub fn dim_the_room(pen: CanvasRenderingContext2D, darkness: F64, clock: F64) {
  pen.save()
  pen.global_alpha = darkness
  pen.global_composite_operation = :source_atop
  shade = pen.create_radial_gradient(400, 120, 150, 400, 120, 620)
  shade.add_color_stop(0, "rgb(40 20 90 / 0.08)")
  shade.add_color_stop(1, "rgb(16 14 96 / 0.62)")
  pen.fill_style = shade
  pen.fill_rect(0, 0, picture_width, picture_height)
  for (x, y) in [(400.0, 340.0), (540.0, 340.0), (340.0, 476.0), (480.0, 476.0)] {
    shape(pen, "M{x} {y} h126 l-54 122 h-126 Z", "rgb(225 235 255 / 0.2)")
  }

  draw_fairy_lights(pen, clock)
  pen.restore()
}

pub fn draw_footboard(pen: CanvasRenderingContext2D) {
  oval(pen, 400.0, 700.0, 398.0, 26.0, "rgb(8 6 26 / 0.45)")
  shape(pen, "M28 652 Q400 672 772 652 V690 H28 Z", wood)
  line(pen, "M28 652 Q400 672 772 652", light_wood, 7.0)
  line(pen, "M28 690 H772", dark_wood, 4.0)
  for x in [26.0, 774.0] { draw_post(pen, x, 634.0, 64.0) }
  placed(pen, 596.0, 708.0, () => draw_slipper(pen), turn: -0.12)
  placed(pen, 664.0, 711.0, () => draw_slipper(pen), turn: 0.1)
}

fn draw_slipper(pen: CanvasRenderingContext2D) {
  oval(pen, 0.0, 0.0, 28.0, 11.0, "#c9a9a0")
  shape(pen, "M0 -12 Q-30 -14 -30 0 Q-30 13 0 11 Q-7 0 0 -12 Z", "#e0796f")
  disc(pen, -16.0, -4.0, 6.0, "#fbe9dc")
}
