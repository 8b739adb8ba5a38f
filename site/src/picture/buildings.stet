// Each kind of district, drawn from the side. The origin is the middle of its tile.
import browser
import math { pi }
import ../rules/district { Kind }
import ./pen { Pen, cream, disc, fill_and_outline, gold, ink, oval, rod, shape, slab }

// How far below the middle of the tile the deck is.
pub const deck = 8.0

pub fn draw_building(pen: Pen, kind: Kind, seconds: F64) {
  match kind {
    :farm => draw_farm(pen, seconds)
    :home => draw_home(pen, seconds)
    :dock => draw_dock(pen, seconds)
    :observatory => draw_observatory(pen, seconds)
  }

  draw_float(pen)
}

// The gasbag that holds a district up.
fn draw_float(pen: Pen) {
  pen.begin_path()
  pen.round_rect(-31, deck + 2.0, 62, 18, [3.0, 3.0, 18.0, 18.0])
  fill_and_outline(pen, "#f3e6d0")
  for x in [-18.0, -6.0, 6.0, 18.0] {
    rod(pen, "#c9b295", 1.4, x, deck + 4.0, 0.88 * x, deck + 18.0)
  }

  slab(pen, "#8a5a3c", -35.0, deck - 1.0, 70.0, 5.0, radius: 2.0)
}

fn dome(pen: Pen, color: Str, x: F64, y: F64, radius: F64) {
  pen.begin_path()
  pen.arc(x, y, radius, pi, 0)
  pen.close_path()
  fill_and_outline(pen, color)
}

fn draw_farm(pen: Pen, seconds: F64) {
  dome(pen, "#c9f3dc", -10.0, deck, 22.0)
  for (x, y, radius) in [(-22.0, 2.0, 6.0), (-11.0, -2.0, 8.5), (1.0, 2.0, 6.5)] {
    disc(pen, "#3f9a4f", x, y, radius)
    disc(pen, "#79c85a", x - 1.5, y - 1.5, 0.6 * radius)
    disc(pen, "#ff7a59", x + 2.5, y, 1.5)
  }

  pen.begin_path()
  pen.ellipse(-10, deck, 10, 22, 0, pi, 0)
  pen.stroke_style = "rgb(33 26 54 / 0.4)"
  pen.line_width = 1
  pen.stroke()

  shape(pen, "#4f9d69", [(14.0, deck), (18.0, -16.0), (25.0, -16.0), (29.0, deck)])
  pen.save()
  pen.translate(21.5, -17)
  pen.rotate(1.2 * seconds)
  for _ in 0..4 {
    pen.rotate(pi / 2.0)
    shape(pen, cream, [(0.0, 0.0), (14.0, -1.0), (14.0, 5.0), (4.0, 3.0)])
  }

  pen.restore()
}

fn draw_home(pen: Pen, seconds: F64) {
  for puff in 0..3 {
    age = (0.35 * seconds + F64(puff) / 3.0).floor_mod(1.0)
    disc(
      pen,
      "rgb(255 246 224 / {(0.6 - 0.6 * age).to_fixed(2)})",
      -24.0 - 5.0 * age,
      -25.0 - 16.0 * age,
      2.0 + 3.0 * age,
    )
  }

  slab(pen, "#7a4a45", -26.0, -23.0, 5.0, 12.0)
  draw_house(pen, "#ffe9c4", "#e2553f", -20.0, 19.0)
  draw_house(pen, "#ffd9cf", "#f0a23c", 20.0, 16.0)
  draw_house(pen, cream, "#2f8f9d", 0.0, 28.0)
}

fn draw_house(pen: Pen, wall: Str, roof: Str, x: F64, tall: F64) {
  eaves = deck - tall
  slab(pen, wall, x - 9.5, eaves, 19.0, tall)
  shape(pen, roof, [(x - 12.5, eaves + 1.0), (x, eaves - 11.0), (x + 12.5, eaves + 1.0)])
  slab(pen, gold, x - 3.0, eaves + 5.0, 6.0, 6.0)
  if tall > 24.0 {
    slab(pen, "#8a5a3c", x - 3.5, deck - 11.0, 7.0, 11.0, radius: 2.0)
  }
}

fn draw_dock(pen: Pen, seconds: F64) {
  slab(pen, "#d9a15e", -30.0, deck - 12.0, 12.0, 12.0)
  slab(pen, "#c4854a", -18.0, deck - 12.0, 12.0, 12.0)
  slab(pen, "#e8bb78", -25.0, deck - 23.0, 12.0, 11.0)

  hook = 24.0 + 1.6 * (1.4 * seconds).sin()
  rod(pen, ink, 1.2, 24.0, -24.0, hook, -11.0)
  slab(pen, "#e8bb78", hook - 5.0, -11.0, 10.0, 9.0)
  slab(pen, "#f2b134", -4.0, -26.0, 8.0, 34.0)
  for y in [-20.0, -11.0, -2.0] { rod(pen, ink, 1.0, -4.0, y + 7.0, 4.0, y) }
  shape(pen, "#f2b134", [(-13.0, -28.0), (29.0, -26.0), (29.0, -23.0), (-13.0, -21.0)])
}

fn draw_observatory(pen: Pen, seconds: F64) {
  pen.save()
  pen.translate(0, -9)
  pen.rotate(-0.62 + 0.14 * (0.5 * seconds).sin())
  slab(pen, "#e0a63c", 6.0, -4.0, 24.0, 8.0)
  slab(pen, gold, 27.0, -5.5, 7.0, 11.0)
  pen.restore()

  dome(pen, "#f4f1ff", 0.0, -6.0, 20.0)
  oval(pen, "#c9c2f2", -9.0, -13.0, 4.0, 6.0)
  slab(pen, "#7a66d6", -24.0, -6.0, 48.0, 14.0, radius: 2.0)
  for x in [-14.0, 0.0, 14.0] { slab(pen, gold, x - 2.5, -2.0, 5.0, 7.0, radius: 2.0) }
}
