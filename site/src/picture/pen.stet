// Shapes that the canvas takes several calls to draw.
import browser
import math { tau }
import ./layout { Point }

pub type Pen = CanvasRenderingContext2D

pub const ink = "#211a36"
pub const cream = "#fff6e0"
pub const gold = "#ffd166"

// A canvas that's painted once, off the screen, and then copied into each frame.
pub fn new_sheet(width: F64, height: F64, sharpness: F64) -> Pen {
  sheet = document.create_element("canvas")
  sheet.width = (width * sharpness).to_int_clamped(1, 8192)
  sheet.height = (height * sharpness).to_int_clamped(1, 8192)
  pen = sheet.get_context("2d") else panic("this browser has no 2D canvas")
  pen.scale(sharpness, sharpness)
  pen
}

pub fn disc(pen: Pen, color: Str, x: F64, y: F64, radius: F64) {
  oval(pen, color, x, y, radius, radius)
}

pub fn oval(pen: Pen, color: Str, x: F64, y: F64, across: F64, down: F64) {
  pen.fill_style = color
  pen.begin_path()
  pen.ellipse(x, y, across, down, 0, 0, tau)
  pen.fill()
}

// `rgb` is three numbers, such as "255 209 102".
pub fn glow(pen: Pen, rgb: Str, x: F64, y: F64, radius: F64, strength: F64) {
  light = pen.create_radial_gradient(x, y, 0, x, y, radius)
  light.add_color_stop(0, "rgb({rgb} / {strength.to_fixed(3)})")
  light.add_color_stop(1, "rgb({rgb} / 0)")
  pen.fill_style = light
  pen.fill_rect(x - radius, y - radius, 2.0 * radius, 2.0 * radius)
}

pub fn trace_path(pen: Pen, points: [Point]) {
  pen.begin_path()
  for point in points { pen.line_to(point.x, point.y) }
}

pub fn line(pen: Pen, color: Str, thickness: F64, points: [Point]) {
  pen.stroke_style = color
  pen.line_width = thickness
  trace_path(pen, points)
  pen.stroke()
}
