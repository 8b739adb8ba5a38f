// Shapes that the canvas takes several calls to draw.
import browser
import math { tau }
import ../rules/district { Good }
import ./layout { Point }

pub type Pen = CanvasRenderingContext2D

pub const ink = "#211a36"
pub const cream = "#fff6e0"
pub const gold = "#ffd166"
pub const aqua = "#6ff0dc"
pub const violet = "#c9b2ff"

pub table color_of(good: Good) -> Str {
  :food   => "#a5e667"
  :lenses => "#9fdcff"
}

// A canvas that's painted once, off the screen, and then copied into each frame.
pub fn new_sheet(width: F64, height: F64, sharpness: F64) -> Pen {
  sheet = document.create_element("canvas")
  sheet.width = (width * sharpness).to_int_clamped(1, 8192)
  sheet.height = (height * sharpness).to_int_clamped(1, 8192)
  pen = sheet.get_context("2d") else panic("this browser has no 2D canvas")
  pen.scale(sharpness, sharpness)

  // This is only a mark, for `is_wiped`.
  pen.text_align = :center
  pen
}

// A reset of the browser's graphics wipes a sheet, and puts its pen's settings back as well.
pub fn is_wiped(sheet: HTMLCanvasElement) -> Bool { sheet.get_context("2d")?.text_align != :center }

pub fn disc(pen: Pen, color: Str, x: F64, y: F64, radius: F64) {
  oval(pen, color, x, y, radius, radius)
}

pub fn oval(pen: Pen, color: Str, x: F64, y: F64, across: F64, down: F64) {
  pen.fill_style = color
  pen.begin_path()
  pen.ellipse(x, y, across, down, 0, 0, tau)
  pen.fill()
}

// `rgb` is three numbers, such as "255 209 102".
pub fn glow(pen: Pen, rgb: Str, x: F64, y: F64, radius: F64, strength: F64) {
  light = pen.create_radial_gradient(x, y, 0, x, y, radius)
  light.add_color_stop(0, "rgb({rgb} / {strength.to_fixed(3)})")
  light.add_color_stop(1, "rgb({rgb} / 0)")
  pen.fill_style = light
  pen.fill_rect(x - radius, y - radius, 2.0 * radius, 2.0 * radius)
}

pub fn trace_path(pen: Pen, points: [Point]) {
  pen.begin_path()
  for point in points { pen.line_to(point.x, point.y) }
}

pub fn line(pen: Pen, color: Str, thickness: F64, points: [Point]) {
  pen.stroke_style = color
  pen.line_width = thickness
  trace_path(pen, points)
  pen.stroke()
}

// The corners are pairs of x and y. The shape is outlined in ink.
pub fn shape(pen: Pen, color: Str, corners: [(F64, F64)]) {
  trace_path(pen, corners.map(((x, y)) => Point { x, y }))
  pen.close_path()
  fill_and_outline(pen, color)
}

pub fn slab(pen: Pen, color: Str, x: F64, y: F64, across: F64, down: F64, radius: F64 = 1.0) {
  pen.begin_path()
  pen.round_rect(x, y, across, down, radius)
  fill_and_outline(pen, color)
}

pub fn fill_and_outline(pen: Pen, color: Str) {
  pen.fill_style = color
  pen.fill()
  pen.stroke_style = ink
  pen.line_width = 1.4
  pen.stroke()
}

pub fn rod(pen: Pen, color: Str, thickness: F64, x: F64, y: F64, to_x: F64, to_y: F64) {
  line(pen, color, thickness, [Point { x, y }, Point { x: to_x, y: to_y }])
}

// The words are centered on x and y.
pub fn write(pen: Pen, color: Str, size: Int, words: Str, x: F64, y: F64) {
  pen.font = "700 {size}px system-ui, sans-serif"
  pen.text_align = :center
  pen.text_baseline = :middle
  pen.fill_style = color
  pen.fill_text(words, x, y + 0.5)
}

// Food is a square and a lens is round, so that they can be told apart without their colors.
pub fn draw_good(pen: Pen, good: Good, x: F64, y: F64, radius: F64) {
  slab(
    pen,
    color_of(good),
    x - radius,
    y - radius,
    2.0 * radius,
    2.0 * radius,
    radius: if good == :food { 1.5 } else { radius },
  )
}
