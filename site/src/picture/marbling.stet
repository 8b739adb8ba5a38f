// Clouds, made as marbled paper is: straight stripes of color are combed and stirred.
import browser
import math { tau }
import random { Rng }
import ../rules/district { Climate }
import ./layout { Point, band_height, bands_width }
import ./pen { glow, line, new_sheet, trace_path }

// A strip reaches this far past its band, above and below, so that wavy edges leave no gap.
pub const bleed = 20.0
pub const strip_height: F64 = band_height + 2.0 * bleed
pub const storm_radius = 100.0

const stripe_count = 22
const samples = 560

// The first color is the strip's edge.
table colors_of(climate: Climate) -> List<Text> {
  :sunlit    => ["#fff3d2", "#f6dc9c", "#f1cf88", "#f9e6b4", "#eac27a", "#f4d794"]
  :sheltered => ["#dba088", "#b0695a", "#a55f55", "#bd7863", "#985550", "#b56f5e"]
  :clear     => ["#7fa6d6", "#35589a", "#2e4d8c", "#4068a8", "#29447e", "#3960a2"]
  :squally   => ["#a59cba", "#645c80", "#595274", "#716889", "#504a6b", "#6a6184"]
}

data Eddy { x: F64, y: F64, radius: F64, twist: F64 }

// Turns the point round the eddy's middle, by less the further out it is.
fn Eddy.stir(self, point: Point) -> Point {
  // Eddies are twice as wide as they're tall, and reach round the strip's ends.
  laps = ((point.x - @x) / bands_width + 0.5).floor()
  across = (point.x - @x - laps * bands_width) / 2.0
  down = point.y - @y
  distance = (across * across + down * down) / (@radius * @radius)
  if distance > 9.0 { return point }
  angle = @twist * (-distance).exp()
  Point {
    x: point.x + 2.0 * (across * angle.cos() - down * angle.sin() - across),
    y: @y + across * angle.sin() + down * angle.cos(),
  }
}

// Each wave fits a whole number of times round the planet, so the strip has no seam.
fn comb(x: F64, y: F64, phase: F64) -> Point {
  turn = tau * x / bands_width
  swell = 2.2 * (5.0 * turn + phase + y * 0.05).sin() + 1.6 * (11.0 * turn - phase + y * 0.09).sin()
  Point { x, y: y + swell + 0.8 * (23.0 * turn + y * 0.16).sin() }
}

fn scatter_eddies(edit rng: Rng, count: Int) -> List<Eddy> {
  List.filled_by(count, index => Eddy {
    x: (F64(index) + 0.8 * rng.float()) * bands_width / F64(count),
    y: bleed + band_height * (0.18 + 0.7 * rng.float()),
    radius: 9.0 + 11.0 * rng.float(),
    twist: (2.0 + 3.0 * rng.float()) * (if index % 3 == 0 { -1.0 } else { 1.0 }),
  })
}

// One whole circuit of a band's clouds.
pub fn paint_strip(climate: Climate, seed: Int, sharpness: F64) -> HTMLCanvasElement {
  pen = new_sheet(bands_width, strip_height, sharpness)
  var rng = random.new(seed)
  colors = colors_of(climate)
  eddies = scatter_eddies(edit rng, if climate == :squally { 20 } else { 10 })
  phase = rng.float() * tau

  // An eddy can pull the top edge down further than the band above reaches.
  pen.fill_style = colors[0]
  pen.fill_rect(0, 2.0 * bleed - 1.0, bands_width, strip_height)

  // Each stripe is painted from its top edge down, over the last.
  for stripe in 0..stripe_count {
    top = bleed + (F64(stripe) + 0.5 * rng.float()) * (band_height + 8.0) / F64(stripe_count) - 2.0
    edge = List.filled_by(samples + 1, sample => {
      var point = comb(F64(sample) * (bands_width + 160.0) / F64(samples) - 80.0, top, phase)
      for eddy in eddies { point = eddy.stir(point) }
      point
    })

    trace_path(pen, edge)
    pen.line_to(bands_width + 80.0, strip_height + 40.0)
    pen.line_to(-80.0, strip_height + 40.0)
    pen.fill_style = if stripe == 0 { colors[0] } else { colors[1 + rng.below(colors.size - 1)] }
    pen.fill()
  }

  pen.canvas
}

// The storm as a round spiral, which is spun and then flattened as it's drawn.
pub fn paint_storm() -> HTMLCanvasElement {
  pen = new_sheet(2.0 * storm_radius, 2.0 * storm_radius, 2.0)
  pen.translate(storm_radius, storm_radius)
  colors: List<Text> = ["#cf3f2a", "#e2603a", "#b52c24", "#c53827", "#ec8555", "#a82622", "#d94e2f"]
  arms = 2 * colors.size
  for arm in 0..arms {
    start = tau * F64(arm) / F64(arms)
    trace_path(pen, spiral(start) + spiral(start + 1.3 * tau / F64(arms)).reversed())
    pen.fill_style = colors[arm % colors.size]
    pen.fill()
  }

  // The eye is dark, and the rim thins out into the clouds.
  glow(pen, "80 8 24", 0.0, 0.0, 0.4 * storm_radius, 0.9)
  rim = pen.create_radial_gradient(0, 0, 0.74 * storm_radius, 0, 0, storm_radius)
  rim.add_color_stop(0, "black")
  rim.add_color_stop(1, "transparent")
  pen.global_composite_operation = :destination_in
  pen.fill_style = rim
  pen.fill_rect(-storm_radius, -storm_radius, 2.0 * storm_radius, 2.0 * storm_radius)
  pen.global_composite_operation = :source_over
  for wisp in 0..9 {
    line(
      pen,
      "rgb(255 205 165 / 0.5)",
      1.0 + F64(wisp % 3) * 0.6,
      spiral(tau * F64(wisp) / 9.0)[88 + 4 * (wisp % 4)..117],
    )
  }

  pen.canvas
}

fn spiral(start: F64) -> List<Point> {
  List.filled_by(121, step => {
    out = F64(step) / 120.0
    angle = start + 4.0 * out + 5.0 * out * out * out + 0.1 * (out * 19.0 + 3.0 * start).sin()
    Point { x: storm_radius * out * angle.cos(), y: storm_radius * out * angle.sin() }
  })
}
