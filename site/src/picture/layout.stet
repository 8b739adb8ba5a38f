// Where things are in the picture, which has the same units at any size.
import ../rules/sky { Column, Row, Spot, column_count, row_count }

pub const tile_width = 80.0
pub const band_height = 96.0
pub const margin = 70.0
pub const bands_top = 170.0
pub const bands_width: F64 = tile_width * F64(column_count)
pub const width: F64 = bands_width + 2.0 * margin
pub const height = 700.0

pub data Point { x: F64, y: F64 }

pub fn Point.toward(self, other: Point, part: F64) -> Point {
  Point { x: @x + part * (other.x - @x), y: @y + part * (other.y - @y) }
}

// The point that's `x` and `y` pixels into a canvas of this size on the screen.
pub fn point_in(canvas_width: F64, canvas_height: F64, x: F64, y: F64) -> Point {
  Point { x: x * width / canvas_width, y: y * height / canvas_height }
}

// The bands curve with the planet. This is how far they've dropped at x.
pub fn sag(x: F64) -> F64 {
  across = (x - width / 2.0) / (width / 2.0)
  36.0 * across * across
}

// The middle of a tile. A fraction of a row or a column is part of the way to the next.
pub fn place(row: F64, column: F64) -> Point {
  x = margin + (column + 0.5) * tile_width
  Point { x, y: bands_top + (row + 0.5) * band_height + sag(x) }
}

pub fn middle_of(spot: Spot) -> Point { place(F64(spot.row), F64(spot.column)) }

// Whether a point is on the tile whose middle is at `place(row, column)`. The tile may be partway
// round the edge.
pub fn is_on_tile(point: Point, row: F64, column: F64) -> Bool {
  across = (point.x - margin - column * tile_width).floor_mod(bands_width)
  down = point.y - sag(point.x) - bands_top - row * band_height
  across < tile_width and 0.0 <= down < band_height
}

pub fn spot_at(point: Point) -> Spot? {
  column = try ((point.x - margin) / tile_width).floor().to_int()
  row = try ((point.y - sag(point.x) - bands_top) / band_height).floor().to_int()
  Spot { row: try Row.of(row), column: try Column.of(column) }
}

test "the middle of each tile is in that tile" (spot: Spot) {
  expect spot_at(middle_of(spot)) == spot
}

test "a tile that's at rest has just the points that are in it" (spot: Spot, other: Spot) {
  middle = middle_of(spot)
  point = Point { x: middle.x + each(-39.0, 39.0), y: middle.y + each(-42.0, 42.0) }
  expect is_on_tile(point, F64(other.row), F64(other.column)) == (other == spot)
}

test "the night sky and the margins have no tiles" {
  expect spot_at(Point { x: 550.0, y: 169.0 }) is none
  expect spot_at(Point { x: 69.0, y: 400.0 }) is none
  expect spot_at(Point { x: 1031.0, y: 400.0 }) is none
  expect spot_at(Point { x: 550.0, y: 651.0 }) is none
}
