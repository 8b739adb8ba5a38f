// The canvas, which is drawn afresh on every frame.
import browser
import ./picture/layout
import ./picture/night { draw_night }
import ./picture/pen { Pen }
import ./picture/planet { Clouds, draw_dusk }
import ./picture/pose { Pose, at_rest, during }
import ./picture/town { draw_town }
import ./session

// Gives the canvas a pixel for each of the screen's, and its pen the picture's units.
fn fit(pen: Pen) {
  canvas = pen.canvas
  pixels = (F64(canvas.client_width) * min(window.device_pixel_ratio, 2.0)).to_int_clamped(1, 4096)
  scale = F64(pixels) / layout.width
  if canvas.width != pixels {
    canvas.width = pixels
    canvas.height = (layout.height * scale).to_int_clamped(1, 4096)
  }

  pen.set_transform(scale, 0, 0, scale, 0, 0)
  pen.line_cap = :round
  pen.line_join = :round
}

fn current_pose() -> Pose {
  game = session.game
  playback = session.playback else return at_rest(game.sky, game.storm, game.turn)
  during(
    playback.report,
    game.sky,
    game.turn,
    F64((Clock.monotonic() - playback.began).ms()) / 1000.0,
  )
}

fn draw(pen: Pen, edit clouds: Clouds, seconds: F64) {
  pose = current_pose()
  draw_night(pen, seconds)
  clouds.draw_planet(pen, session.game.sky, pose.turns)
  clouds.draw_storm(pen, session.game.storm.row, pose.storm_column, seconds)
  draw_dusk(pen)
  draw_town(pen, pose, seconds)
}

fn animate(canvas: HTMLCanvasElement) {
  pen = canvas.get_context("2d") else return
  var clouds = Clouds()
  loop {
    now = await Window.next_frame()
    fit(pen)
    draw(pen, edit clouds, now / 1000.0)
  }
}

pub view Board() {
  <canvas
    width="1100"
    height="700"
    role="img"
    aria-label="The planet"
    on.mount={await animate(element)}
  ></canvas>
}
