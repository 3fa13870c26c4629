// The pillows, the blanket and the space that's meant for you.
import browser
import math { tau }
import ./mattress { outline }
import ./pen { disc, line, oval, placed, shape, write }
import ../bed { Bed, blanket_columns, blanket_rows }
import ../grid
import ../scene { Scene, Tug }
import ../surface { Surface, middle_of }

const pillow = "M-44 -27 Q0 -35 44 -27 Q39 0 44 26 Q0 33 -44 26 Q-39 0 -44 -27 Z"
const patch_colors = ["#ee9580", "#f0c4d6", "#9cc9a6"]

pub fn draw_pillows(pen: CanvasRenderingContext2D, bed: Bed, surface: Surface) {
  for square in bed.pillows {
    at = surface.at(middle_of(square))
    color = if bed.is_yours(square) { "#ffd37a" } else { "#fffaf0" }
    tilt = 0.035 * F64((square.column * 3 + square.row) % 5 - 2)
    placed(pen, at.x, at.y - 15.0, turn: tilt, () => {
      placed(pen, 0.0, 5.0, () => shape(pen, pillow, "rgb(30 24 90 / 0.3)"))
      shape(pen, pillow, color)
      line(pen, pillow, color, 4.0)
      line(
        pen,
        "M-38 -22 l9 6 M38 -22 l-9 6 M-38 21 l9 -6 M38 21 l-9 -6 M-26 24 Q0 28 26 24",
        "rgb(120 90 80 / 0.22)",
        2.0,
      )
    })
  }
}

// This goes over the blanket. Both squares say YOU, so that the word shows if either is empty.
pub fn draw_your_space(pen: CanvasRenderingContext2D, bed: Bed, surface: Surface, size: F64) {
  edge = outline(surface, F64(bed.your_column) + 0.04, 0.03, 0.92, 1.93)
  shape(pen, edge, "rgb(255 211 122 / 0.16)")
  line(pen, edge, "rgb(70 40 10 / 0.35)", 5.5)
  pen.set_line_dash([10.0, 9.0])
  line(pen, edge, "#ffd37a", 4.0)
  pen.set_line_dash(List<F64>())
  for square in grid.all_squares().filter(it => bed.is_yours(it) and bed.is_free(it)) {
    at = surface.at(middle_of(square))
    placed(pen, at.x, at.y - 15.0, size: size, () => {
      line(pen, "M-18 0 h36", "#ffd37a", 24.0)
      write(pen, "YOU", 0.0, 1.0, 19.0, "#5c3608")
    })
  }
}

pub fn blanket_edge(scene: Scene) -> Text {
  outline(scene.surface, scene.blanket.x, scene.blanket.y, F64(blanket_columns), F64(blanket_rows))
}

pub fn draw_blanket(pen: CanvasRenderingContext2D, scene: Scene) {
  if scene.tug is some(tug) { draw_tug(pen, scene, tug) }
  edge = blanket_edge(scene)
  placed(pen, 2.0, 7.0, () => line(pen, edge, "rgb(30 24 90 / 0.3)", 9.0))

  // It's a little see-through, so that the hollows under it still show.
  pen.global_alpha = 0.86
  for row in 0..blanket_rows {
    for column in 0..blanket_columns { draw_patch(pen, scene, column, row) }
  }

  pen.global_alpha = 1
  line(pen, edge, "#b8455c", 8.0)
  pen.set_line_dash([5.0, 7.0])
  line(pen, edge, "#fbe9dc", 1.8)
  pen.set_line_dash(List<F64>())
}

fn draw_tug(pen: CanvasRenderingContext2D, scene: Scene, tug: Tug) {
  root = scene.surface.point(
    scene.blanket.x + F64(blanket_columns) / 2.0,
    scene.blanket.y + F64(blanket_rows) / 2.0,
  )
  hand = scene.surface.at(tug.hand)
  length = (hand.x - root.x).hypot(hand.y - root.y) * tug.stretch
  fold = "M0 -90 Q{length / 2.0} -6 {length} 0 Q{length / 2.0} 6 0 90"
  placed(pen, root.x, root.y, turn: (hand.y - root.y).atan2(hand.x - root.x), () => {
    shape(pen, fold, patch_colors[0])
    line(pen, fold, "#b8455c", 5.0)
  })
}

// The blanket has one patch, with a flower on it, for each square that it covers.
fn draw_patch(pen: CanvasRenderingContext2D, scene: Scene, column: Int, row: Int) {
  (x, y) = (scene.blanket.x + F64(column), scene.blanket.y + F64(row))
  edge = outline(scene.surface, x, y, 1.0, 1.0)
  shape(pen, edge, patch_colors[(column + row * 2) % patch_colors.size])
  line(pen, edge, "#fbe9dc", 3.0)
  middle = scene.surface.point(x + 0.5, y + 0.5)
  for petal in 0..6 {
    placed(pen, middle.x, middle.y, turn: F64(petal) * tau / 6.0, () => {
      oval(pen, 15.0, 0.0, 10.0, 6.0, "rgb(255 248 235 / 0.55)")
    })
  }

  disc(pen, middle.x, middle.y, 5.0, "#b8455c")
}
