// The canvas that the bed is painted on.
import browser
import ./aim
import ./hinting
import ./paint/onlooker
import ./paint/picture
import ./playback
import ./replay
import ./scene { Scene }
import ./session
import ./squares { Squares }
import ./surface { picture_height, picture_width }

// Gives the canvas one pixel for each of the screen's, so that lines are sharp.
fn fit_to_screen(canvas: HTMLCanvasElement) {
  width = (F64(canvas.client_width) * min(window.device_pixel_ratio, 2.0)).to_int_clamped(1, 4000)
  height = (F64(width) * picture_height / picture_width).round().to_int_clamped(1, 4000)
  if canvas.width != width { canvas.width = width }
  if canvas.height != height { canvas.height = height }
}

fn current_scene() -> Scene {
  playing = playback.playing else return scene.still(session.game.bed)
  replay.scene_during(playing.turn, playing.beat, playback.share)
}

fn keep_painting(canvas: HTMLCanvasElement) {
  pen = canvas.get_context("2d") else return
  loop {
    now = await Window.next_frame()
    fit_to_screen(canvas)
    clock = if playback.wants_stillness() { 0.0 } else { now / 1000.0 }
    picture.draw(pen, current_scene(), aim.forecast, hinting.starred, clock)
    onlooker.end_frame()
  }
}

pub view Stage(children: view()) {
  <div class="stage">
    <div class="picture">
      <canvas
        role="img"
        aria-label="The family bed"
        on.mount={await keep_painting(element)}
      ></canvas>
      if session.is_making { <p class="making-notice" role="status">"Making the bed…"</p> }
      <Squares/>
    </div>
    children()
  </div>
}
