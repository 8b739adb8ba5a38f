// The districts, with their doors, their stores and the goods that pass between them.
import browser
import math { pi }
import ../rules/district { District, Facing, Good }
import ../rules/sky { Spot, column_count }
import ../rules/work { Deed, Work }
import ./buildings { deck, draw_building }
import ./layout { Point, band_height, middle_of, place, sag, tile_width }
import ./pen {
  Pen, aqua, color_of, cream, draw_good, glow, gold, ink, oval, rod, shape, slab, write,
}
import ./pose { Parcel, Piece, Pose }

pub fn draw_town(pen: Pen, pose: Pose, seconds: F64) {
  for piece in pose.pieces { draw_piece(pen, piece, seconds) }
  for parcel in pose.parcels { draw_parcel(pen, parcel) }
  for work in pose.work { draw_work(pen, work, pose.work_progress) }
}

// A district that's sliding off one edge fades out there as it fades in at the other.
pub fn draw_piece(pen: Pen, piece: Piece, seconds: F64, opacity: F64 = 1.0) {
  for lap in -1..=1 {
    column = piece.column + F64(lap * column_count)
    beyond = max(-column, column - F64(column_count - 1))
    if beyond >= 1.0 { continue }
    middle = place(piece.row, column)
    pen.save()
    pen.global_alpha = opacity * min(1.0, 1.0 - beyond)
    pen.translate(middle.x, middle.y)
    draw_gangways(pen, piece, middle.x)
    draw_doors(pen, piece)
    pen.translate(0, 0.9 * (1.3 * seconds + 0.7 * column + 2.0 * piece.row).sin())
    oval(pen, "rgb(20 14 44 / 0.22)", 0.0, deck + 24.0, 30.0, 5.0)
    draw_building(pen, piece.district.kind, if piece.is_idle { 0.0 } else { seconds })
    if piece.district.has_sail { draw_sail(pen) }
    draw_stores(pen, piece.district)
    if piece.is_idle { draw_idle_sign(pen) }
    pen.restore()
  }
}

// Each district draws the half of a gangway that's on its own tile.
fn draw_gangways(pen: Pen, piece: Piece, x: F64) {
  for steps in [-1, 1] {
    if not piece.links.has(piece.spot.beside(steps)) { continue }
    edge = F64(steps) * tile_width / 2.0
    drop = deck + sag(x + edge) - sag(x)
    rod(pen, ink, 6.0, 0.8 * edge, deck + 1.5, edge, drop + 1.5)
    rod(pen, gold, 3.0, 0.8 * edge, deck + 1.5, 1.06 * edge, drop + 1.5)
  }
}

// A door is a shaft that ends in a funnel at the band's edge. It lights up when it meets another.
fn draw_doors(pen: Pen, piece: Piece) {
  for side in Facing.all {
    if not piece.district.has_door(side) { continue }
    step = if side == :north { -1 } else { 1 }
    is_open = piece.links.any(link => link.row == piece.spot.row + step)
    edge = F64(step) * band_height / 2.0
    color = if is_open { gold } else { aqua }
    if is_open { glow(pen, "255 226 140", 0.0, edge, 26.0, 0.6) }
    rod(pen, ink, 7.0, 0.0, 0.0, 0.0, 0.85 * edge)
    rod(pen, color, 4.0, 0.0, 0.0, 0.0, 0.85 * edge)
    shape(pen, color, [(-4.0, 0.8 * edge), (4.0, 0.8 * edge), (12.0, edge), (-12.0, edge)])
  }
}

// On a phone it's only a few pixels wide, so it has a color that nothing else has, and a rim that
// shows against any band. It keeps clear of the door, the stores and the idle sign.
fn draw_sail(pen: Pen) {
  rod(pen, ink, 3.0, 11.0, deck, 14.0, -46.0)
  pen.begin_path()
  pen.move_to(15, -44)
  pen.quadratic_curve_to(39, -30, 38, -1)
  pen.quadratic_curve_to(25, -5, 12, -1)
  pen.close_path()
  for (color, thickness) in [(ink, 6.5), (cream, 3.5)] {
    pen.stroke_style = color
    pen.line_width = thickness
    pen.stroke()
  }

  pen.fill_style = "#ff2bb8"
  pen.fill()
}

fn draw_stores(pen: Pen, district: District) {
  for good in Good.all {
    crates = district.stock(good)
    if crates == 0 { continue }
    x = if good == :food { -21.0 } else { 21.0 }
    slab(pen, ink, x - 15.0, deck + 11.0, 30.0, 17.0, radius: 8.5)
    draw_good(pen, good, x - 6.0, deck + 19.5, 5.0)
    write(pen, cream, 14, "{crates}", x + 6.0, deck + 19.5)
  }
}

fn draw_idle_sign(pen: Pen) {
  slab(pen, ink, -38.0, -42.0, 32.0, 16.0, radius: 8.0)
  write(pen, "#ffb4a2", 12, "idle", -22.0, -34.0)
}

fn draw_parcel(pen: Pen, parcel: Parcel) {
  (from, to, progress) = (parcel.crossing.from, parcel.crossing.to, parcel.progress)

  // A step round the edge of the picture is still a step of one tile.
  steps = if from.row != to.row { 0.0 } else if to == from.beside(1) { 1.0 } else { -1.0 }
  at = place(F64(from.row) + progress * F64(to.row - from.row), F64(from.column) + progress * steps)
  hop = 22.0 * steps.abs() * (pi * progress).sin()
  glow(pen, "255 255 255", at.x, at.y - hop, 18.0, 0.6)
  draw_good(pen, parcel.crossing.good, at.x, at.y - hop, 7.5)
}

fn sign_for(deed: Deed) -> (Text, Str) {
  match deed {
    :harvest(crates) => ("+{crates} food", color_of(:food))
    :meal => ("+1 coin", gold)
    :star => ("+1 star", cream)
  }
}

expect [Deed.harvest(1), :harvest(2), :meal, :star].map(deed => sign_for(deed).0)
  == ["+1 food", "+2 food", "+1 coin", "+1 star"]

fn draw_work(pen: Pen, work: Work, progress: F64) {
  (words, color) = sign_for(work.deed)
  middle = middle_of(work.spot)
  y = middle.y - 24.0 - 22.0 * progress.sqrt()
  pen.global_alpha = min(1.0, 4.0 * (1.0 - progress))
  slab(pen, ink, middle.x - 33.0, y - 10.0, 66.0, 20.0, radius: 10.0)
  write(pen, color, 13, words, middle.x, y)
  pen.global_alpha = 1
}
