// Paints the whole picture, from back to front.
import browser
import ./bedding
import ./forecast
import ./frame
import ./mattress
import ./sleepers
import ./you
import ../grid { Square }
import ../scene { Figure, Scene }
import ../surface { picture_height, picture_width }
import ../turn { Turn }

// `aimed` is the flop that's being considered. `clock` is in seconds, and drives the breathing and
// the lights.
pub fn draw(
  pen: CanvasRenderingContext2D,
  scene: Scene,
  aimed: Turn?,
  hinted: Square?,
  clock: F64,
) {
  // The numbers are the scene's own, and nobody's is left out.
  claim mattress.draw_sag_numbers.calls.size == 1
  claim before mattress.draw_sag_numbers(_, _, bed) { bed == scene.bed }
  claim sleepers.draw_bumps_left.calls.size == scene.figures.size
  claim before sleepers.draw_bumps_left(_, figure) {
    identical(figure, scene.figures[sleepers.draw_bumps_left.calls.size])
  }

  // A forecast is drawn just when there's one, and is of that flop.
  spec forecasts = if aimed is none { 0 } else { 1 }
  claim forecast.draw_moves.calls.size == forecasts and forecast.draw_bumps.calls.size == forecasts
  claim before forecast.draw_moves(_, _, turn) { aimed == turn }
  claim before forecast.draw_bumps(_, shown, turn) { identical(shown, scene) and aimed == turn }

  scale = F64(pen.canvas.width) / picture_width
  pen.set_transform(scale, 0, 0, scale, 0, 0)
  pen.clear_rect(0, 0, picture_width, picture_height)

  // On a phone the picture is small, so its numbers are drawn larger.
  size = if pen.canvas.client_width < 520 { 1.35 } else { 1.0 }
  surface = scene.surface
  frame.draw_headboard(pen, clock)
  mattress.draw_mattress(pen, surface)
  frame.draw_footboard(pen)
  frame.draw_square_names(pen, 21.0 * size)
  draw_bedclothes(pen, scene, scene.figures.filter(it => not it.is_flying()), size, clock)
  if aimed is some(turn) { forecast.draw_moves(pen, scene, turn) }
  if hinted is some(square) { forecast.draw_hint(pen, surface, square, clock) }
  faded(pen, scene, () => mattress.draw_sag_numbers(pen, surface, scene.bed, 17.0 * size))
  for figure in scene.figures.filter(it => it.is_flying()) {
    sleepers.draw_body(pen, figure, surface, clock)
    sleepers.draw_head(pen, figure, surface, clock)
  }

  you.draw_you(pen, scene, clock)
  faded(pen, scene, () => {
    for figure in scene.figures { sleepers.draw_bumps_left(pen, figure, surface, size) }
  })

  if aimed is some(turn) { forecast.draw_bumps(pen, scene, turn, size) }
  if scene.darkness() > 0.0 { frame.dim_the_room(pen, scene.darkness(), clock) }
}

// The markings aren't needed once the night is won, so they fade with the light.
fn faded(pen: CanvasRenderingContext2D, scene: Scene, draw_markings: fn()) {
  pen.global_alpha = 1.0 - scene.darkness()
  draw_markings()
  pen.global_alpha = 1
}

// Draws the pillows and the blanket, with those who are lying among them.
fn draw_bedclothes(
  pen: CanvasRenderingContext2D,
  scene: Scene,
  lying: [Figure],
  size: F64,
  clock: F64,
) {
  surface = scene.surface
  bedding.draw_pillows(pen, scene.bed, surface)
  for figure in lying { sleepers.draw_body(pen, figure, surface, clock) }
  bedding.draw_blanket(pen, scene)

  // The blanket mustn't hide a pillow, so those under it show through.
  pen.save()
  pen.clip(Path2D(bedding.blanket_edge(scene)))
  pen.global_alpha = 0.55
  bedding.draw_pillows(pen, scene.bed, surface)
  pen.restore()

  faded(pen, scene, () => bedding.draw_your_space(pen, scene.bed, surface, size))
  for figure in lying {
    sleepers.draw_head(pen, figure, surface, clock)
    sleepers.draw_snores(pen, figure, surface, clock)
  }
}
