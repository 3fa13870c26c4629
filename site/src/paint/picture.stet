// Paints the whole picture, from back to front.
import browser
import ./frame
import ./mattress
import ../bed { Bed }
import ../surface { picture_height, picture_width, surface_of }

pub fn draw(pen: CanvasRenderingContext2D, bed: Bed, clock: F64) {
  scale = F64(pen.canvas.width) / picture_width
  pen.set_transform(scale, 0, 0, scale, 0, 0)
  pen.clear_rect(0, 0, picture_width, picture_height)

  sheet = surface_of(bed)
  frame.draw_headboard(pen, clock)
  mattress.draw_mattress(pen, sheet)
  frame.draw_footboard(pen)
  mattress.draw_sag_numbers(pen, sheet, bed, 17.0)
}
