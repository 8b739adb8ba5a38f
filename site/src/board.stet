// The canvas, which is drawn afresh on every frame.
import browser
import ./picture/layout
import ./picture/night { draw_night }
import ./picture/pen { Pen }
import ./picture/planet { Clouds, draw_dusk }
import ./rules/charters { Charter }

// Gives the canvas a pixel for each of the screen's, and its pen the picture's units.
fn fit(pen: Pen) {
  canvas = pen.canvas
  pixels = (F64(canvas.client_width) * min(window.device_pixel_ratio, 2.0)).to_int_clamped(1, 4096)
  scale = F64(pixels) / layout.width
  if canvas.width != pixels {
    canvas.width = pixels
    canvas.height = (layout.height * scale).to_int_clamped(1, 4096)
  }

  pen.set_transform(scale, 0, 0, scale, 0, 0)
  pen.line_cap = :round
  pen.line_join = :round
}

fn animate(canvas: HTMLCanvasElement) {
  pen = canvas.get_context("2d") else return
  var clouds = Clouds()
  setup = Charter.first_harvest.setup()
  loop {
    seconds = await Window.next_frame() / 1000.0
    fit(pen)
    draw_night(pen, seconds)
    clouds.draw_planet(pen, setup.sky, 0.0)
    clouds.draw_storm(pen, setup.storm.row, F64(setup.storm.column), seconds)
    draw_dusk(pen)
  }
}

pub view Board() {
  <canvas
    width="1100"
    height="700"
    role="img"
    aria-label="The planet"
    on.mount={await animate(element)}
  ></canvas>
}
