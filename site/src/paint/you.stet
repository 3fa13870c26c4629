// The player, in striped pajamas and a nightcap.
import browser
import ./face
import ./pen { disc, glow, line, oval, placed, shape }
import ../scene { Mood, Scene }

const skin = "#dba57e"
const pajamas = "#f7f3ff"
const stripes = "#4f7fe0"

pub fn draw_you(pen: CanvasRenderingContext2D, scene: Scene, clock: F64) {
  (spot_x, spot_y, height, spread, mood) = match scene.you {
    :away => return
    :flopping(spot, height) => (spot.x, spot.y, height, 1.0, Mood.startled)
    :in_bed(height) => (F64(scene.bed.your_column) + 0.5, 0.82, height, height, Mood.cozy)
  }

  at = scene.surface.point(spot_x, spot_y)
  glow(pen, at.x, at.y, 70.0, "20 14 70", 0.55 * (1.0 - height))
  pen.global_alpha = min(3.0 * (1.0 - height), 1.0)
  size = size_at(height, spread)
  placed(pen, at.x, at.y - 170.0 * height, turn: -0.5 * height, size: size, () => {
    draw_body(pen, spread, (clock * 1.4).sin())
    placed(pen, 0.0, -44.0, () => draw_head(pen, mood))
  })

  pen.global_alpha = 1
}

// You look larger the nearer you are to the ceiling, and take up less room when you land flat out.
fn size_at(height: F64, spread: F64) -> F64 { (1.08 - 0.25 * spread) * (1.0 + 1.3 * height) }

// `spread` goes from 0, with arms at your sides, to 1 for a starfish.
fn draw_body(pen: CanvasRenderingContext2D, spread: F64, breath: F64) {
  for side in [-1.0, 1.0] {
    placed(
      pen,
      side * 10.0,
      24.0,
      turn: -side * (0.03 + 0.55 * spread),
      () => draw_limb(pen, 56.0, 19.0),
    )
    placed(
      pen,
      side * 20.0,
      -14.0,
      turn: -side * (0.2 + 1.8 * spread),
      () => draw_limb(pen, 42.0, 14.0),
    )
  }

  oval(pen, 0.0, 6.0, 25.0 + breath * 0.7, 33.0, pajamas)
  line(pen, "M-15 -16 q-5 22 0 44 M-5 -24 v60 M5 -24 v60 M15 -16 q5 22 0 44", stripes, 4.0)
}

fn draw_limb(pen: CanvasRenderingContext2D, length: F64, width: F64) {
  disc(pen, 0.0, length + width / 2.0, width * 0.45, skin)
  line(pen, "M0 0 v{length}", pajamas, width)
  line(pen, "M{-width / 4.0} 0 v{length + 3.0} M{width / 4.0} 0 v{length + 3.0}", stripes, 3.0)
}

fn draw_head(pen: CanvasRenderingContext2D, mood: Mood) {
  oval(pen, 0.0, 0.0, 22.5, 21.5, skin)
  face.draw_cheeks(pen)
  face.draw_eyes(pen, mood)
  face.draw_mouth(pen, mood, 0.0)
  shape(pen, "M-22 -10 Q-14 -42 14 -36 Q36 -30 38 -4 Q30 -18 22 -18 V-10 Z", stripes)
  line(pen, "M-21 -9 Q0 -19 21 -9", pajamas, 8.0)
  disc(pen, 38.0, -1.0, 6.5, pajamas)
}
