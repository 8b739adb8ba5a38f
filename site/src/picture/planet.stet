// The planet: its cap, its bands of cloud and its storm.
import browser
import ../rules/district { Climate }
import ../rules/sky { Sky, column_count, row_count }
import ./layout {
  Point, band_height, bands_top, bands_width, height, margin, place, sag, tile_width, width,
}
import ./marbling { bleed, paint_storm, paint_strip, storm_radius, strip_height }
import ./pen { Pen, glow, is_wiped, new_sheet, trace_path }

// The bands are laid out flat, from a little above the first, and then bent.
const flat_top: F64 = bands_top - bleed
const flat_height: F64 = height - flat_top
const slice_count = 22

// What's painted once and kept. `sharpness` is the strips' pixels to a unit of the picture.
pub type Clouds {
  pub readonly sharpness: F64,
  flat: Pen,
  storm: HTMLCanvasElement,
  strips: Map<(Int, Climate), HTMLCanvasElement> = Map(),
  still: Still? = none,
}

// The planet as it was last drawn, which will do again until the bands move.
data Still { image: HTMLCanvasElement, climates: List<Climate>, shifts: List<F64>, scale: F64 }

pub fn Clouds.new(sharpness: F64) -> Clouds {
  Clouds { sharpness, flat: new_sheet(width, flat_height, sharpness), storm: paint_storm() }
}

pub fn Clouds.are_wiped(self) -> Bool {
  is_wiped(@flat.canvas)
    or is_wiped(@storm)
    or @strips.any((_, strip) => is_wiped(strip))
    or @still is some(still) and is_wiped(still.image)
}

// `turns` is how long the bands have been sliding, and may be partway through a turn.
pub fn Clouds.draw_planet(edit self, pen: Pen, sky: Sky, turns: F64) {
  climates = sky.bands.map(band => band.climate)
  shifts = sky.bands.map(band => turns * F64(band.speed) * tile_width)
  if turns != turns.floor() { return @paint_planet(pen, climates, shifts) }

  scale = F64(pen.canvas.width) / width
  if not (@still is some(still)
      and (still.climates, still.shifts, still.scale) == (climates, shifts, scale)) {
    sheet = new_sheet(width, height, scale)
    @paint_planet(sheet, climates, shifts)
    @still = Still { image: sheet.canvas, climates, shifts, scale }
  }

  if @still is some(still) {
    pen.draw_image(
      still.image,
      0,
      0,
      F64(still.image.width) / scale,
      F64(still.image.height) / scale,
    )
  }
}

fn Clouds.paint_planet(edit self, pen: Pen, climates: [Climate], shifts: [F64]) {
  draw_cap(pen)
  @flat.clear_rect(0, 0, width, flat_height)
  for row, climate in climates { @lay_strip(row, climate, shifts[row]) }

  // The southern cap is one more strip, in shadow.
  @lay_strip(row_count, :squally, 0.0)
  @flat.fill_style = "rgb(12 10 30 / 0.7)"
  @flat.fill_rect(0, bleed + F64(row_count) * band_height + 3.0, width, band_height)
  @bend(pen)
}

fn Clouds.lay_strip(edit self, row: Int, climate: Climate, shift: F64) {
  key = (row, climate)
  if not @strips.has(key) {
    @strips[key] = paint_strip(climate, 7 * row + Int(climate), @sharpness)
  }

  strip = @strips.get(key) else panic("the strip was just painted")

  // A whole number of pixels keeps the copies' ends from showing.
  start = (margin + shift).floor_mod(bands_width).round()
  for lap in -1..=1 {
    @flat.draw_image(
      strip,
      start + F64(lap) * bands_width,
      F64(row) * band_height,
      bands_width,
      strip_height,
    )
  }
}

// Copies the flat bands in upright slices, each of which is sheared to follow the curve. They
// overlap a little, to hide the joins.
fn Clouds.bend(self, pen: Pen) {
  slice = width / F64(slice_count)
  wide = slice + 4.0
  for index in 0..slice_count {
    left = F64(index) * slice
    pen.save()
    pen.transform(1, (sag(left + slice) - sag(left)) / slice, 0, 1, left, flat_top + sag(left))
    pen.draw_image(
      @flat.canvas,
      @sharpness * left,
      0,
      @sharpness * wide,
      @sharpness * flat_height,
      0,
      0,
      wide,
      flat_height,
    )
    pen.restore()
  }
}

// The horizon curves more than the bands do, which is what makes the planet look round.
fn horizon(drop: F64) -> List<Point> {
  List.filled_by(45, step => {
    x = F64(step) * width / 44.0
    Point { x, y: 128.0 + drop + (2.0 - drop / 42.0) * sag(x) }
  })
}

fn draw_cap(pen: Pen) {
  for step in 1..=8 {
    pen.stroke_style = "rgb(130 180 255 / 0.045)"
    pen.line_width = F64(step * step) + 3.0
    trace_path(pen, horizon(0.0))
    pen.stroke()
  }

  for index, color in ["#d9ecff", "#9dbfe6", "#86a3d2", "#93a9d3", "#7d8fc2", "#8b93c0"] {
    trace_path(pen, horizon(F64(index * index) * 1.2 + F64(index)))
    pen.line_to(width, bands_top + 80.0)
    pen.line_to(0, bands_top + 80.0)
    pen.fill_style = color
    pen.fill()
  }
}

// `row` and `column` are those of the storm's northwest tile.
pub fn Clouds.draw_storm(self, pen: Pen, row: Int, column: F64, seconds: F64) {
  for lap in -1..=1 {
    eye = place(F64(row) + 0.5, column + 0.5 + F64(lap * column_count))
    if eye.x < -storm_radius or eye.x > width + storm_radius { continue }
    pen.save()
    pen.translate(eye.x, eye.y)
    pen.scale(1.02, 0.78)
    glow(pen, "70 8 20", 0.0, 4.0, 1.25 * storm_radius, 0.9)
    pen.rotate(-0.35 * seconds)
    pen.draw_image(@storm, -storm_radius, -storm_radius, 2.0 * storm_radius, 2.0 * storm_radius)
    pen.restore()
  }
}

// The planet turns away into the dark at each side, where the bands wrap, and at the bottom.
pub fn draw_dusk(pen: Pen) {
  sides = pen.create_linear_gradient(0, 0, width, 0)
  for (at, depth) in [(0.0, 0.88), (0.045, 0.66), (0.075, 0.24), (0.12, 0.1), (0.25, 0.0)] {
    sides.add_color_stop(at, "rgb(12 10 30 / {depth})")
    sides.add_color_stop(1.0 - at, "rgb(12 10 30 / {depth})")
  }

  pen.fill_style = sides
  pen.fill_rect(0, 0, width, height)
  south = pen.create_linear_gradient(0, height - 60.0, 0, height)
  south.add_color_stop(0, "rgb(12 10 30 / 0)")
  south.add_color_stop(1, "rgb(12 10 30 / 0.95)")
  pen.fill_style = south
  pen.fill_rect(0, height - 60.0, width, 60)
}
