// Paints the whole picture, from back to front.
import browser
import ./bedding
import ./frame
import ./mattress
import ./sleepers
import ./you
import ../scene { Scene }
import ../surface { picture_height, picture_width }

// `clock` is in seconds, and drives the breathing and the lights.
pub fn draw(pen: CanvasRenderingContext2D, scene: Scene, clock: F64) {
  scale = F64(pen.canvas.width) / picture_width
  pen.set_transform(scale, 0, 0, scale, 0, 0)
  pen.clear_rect(0, 0, picture_width, picture_height)

  frame.draw_headboard(pen, clock)
  mattress.draw_mattress(pen, scene.surface)
  frame.draw_footboard(pen)
  draw_family(pen, scene, clock)
  draw_numbers(pen, scene)
  you.draw_you(pen, scene, clock)
}

fn draw_family(pen: CanvasRenderingContext2D, scene: Scene, clock: F64) {
  surface = scene.surface
  bedding.draw_pillows(pen, scene.bed, surface)
  (flying, lying) =
    (scene.figures.filter(it => it.lift > 1.0), scene.figures.filter(it => it.lift <= 1.0))
  for figure in lying { sleepers.draw_body(pen, figure, surface, clock) }
  bedding.draw_blanket(pen, scene)

  // The blanket mustn't hide a pillow, so those under it are drawn again.
  pen.save()
  pen.clip(Path2D(bedding.blanket_edge(scene)))
  bedding.draw_pillows(pen, scene.bed, surface)
  pen.restore()

  bedding.draw_your_space(pen, scene.bed, surface)
  for figure in lying {
    sleepers.draw_head(pen, figure, surface, clock)
    sleepers.draw_snores(pen, figure, surface, clock)
  }

  for figure in flying {
    sleepers.draw_body(pen, figure, surface, clock)
    sleepers.draw_head(pen, figure, surface, clock)
  }
}

fn draw_numbers(pen: CanvasRenderingContext2D, scene: Scene) {
  // On a phone the picture is small, so its numbers are drawn larger.
  size = if pen.canvas.client_width < 520 { 1.35 } else { 1.0 }
  mattress.draw_sag_numbers(pen, scene.surface, scene.bed, 17.0 * size)
  for figure in scene.figures { sleepers.draw_bumps_left(pen, figure, scene.surface, size) }
}
