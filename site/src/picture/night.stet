// The night above the planet.
import browser
import random
import ./layout { width }
import ./pen { Pen, disc, glow }

data Speck { x: F64, y: F64, size: F64 }

const specks: List<Speck> = scatter_specks()

fn scatter_specks() -> List<Speck> {
  var rng = random.new(5)
  List.filled_by(110, _ => Speck {
    x: rng.float() * width,
    y: rng.float() * 200.0,
    size: 0.4 + 0.7 * rng.float(),
  })
}

pub fn draw_night(pen: Pen, seconds: F64) {
  dark = pen.create_linear_gradient(0, 0, 0, 220)
  dark.add_color_stop(0, "#0c0a1e")
  dark.add_color_stop(1, "#221d4d")
  pen.fill_style = dark
  pen.fill_rect(0, 0, width, 260)
  for speck in specks {
    pen.global_alpha = 0.4 + 0.2 * (seconds * speck.size + speck.x).sin()
    disc(pen, "#dfe4ff", speck.x, speck.y, speck.size)
  }

  pen.global_alpha = 1
  draw_moon(pen, 190.0, 72.0, 24.0)
  draw_moon(pen, 268.0, 40.0, 8.0)
}

fn draw_moon(pen: Pen, x: F64, y: F64, radius: F64) {
  glow(pen, "230 214 190", x, y, 2.4 * radius, 0.14)
  disc(pen, "#ecdcc0", x, y, radius)
  pen.save()
  pen.clip()
  disc(pen, "#d3bfa2", x + 0.5 * radius, y - 0.3 * radius, 0.2 * radius)
  disc(pen, "#d3bfa2", x + 0.3 * radius, y + 0.55 * radius, 0.13 * radius)
  disc(pen, "rgb(30 24 66 / 0.9)", x - 0.55 * radius, y - 0.2 * radius, radius)
  pen.restore()
}
