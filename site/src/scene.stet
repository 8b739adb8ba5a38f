// Puts the picture together, afresh on every frame.
import browser
import ./hand
import ./looking
import ./outlook
import ./picture/constellations { draw_figure, draw_rising_stars, figure_of }
import ./picture/guides { draw_frame, draw_moorings, draw_shipments, draw_threads }
import ./picture/layout
import ./picture/night { draw_night }
import ./picture/pen { Pen, cream, violet }
import ./picture/planet { Clouds, draw_dusk }
import ./picture/pose { Piece, Pose, at_rest, during }
import ./picture/town { draw_piece, draw_town }
import ./playback
import ./rules/sky { Spot }
import ./save
import ./session

// Gives the canvas a pixel for each of the screen's, and its pen the picture's units.
fn fit(pen: Pen) {
  canvas = pen.canvas
  pixels = (F64(canvas.client_width) * min(window.device_pixel_ratio, 2.0)).to_int_clamped(1, 4096)
  scale = F64(pixels) / layout.width
  if canvas.width != pixels {
    canvas.width = pixels
    canvas.height = (layout.height * scale).to_int_clamped(1, 4096)
  }

  pen.set_transform(scale, 0, 0, scale, 0, 0)
  pen.line_cap = :round
  pen.line_join = :round
}

fn sharpness_for(canvas: HTMLCanvasElement) -> F64 {
  if F64(canvas.width) > layout.width { 2.0 } else { 1.0 }
}

fn wants_stillness() -> Bool { Window.matches_media("(prefers-reduced-motion: reduce)") }

pub fn current_pose() -> Pose {
  game = if looking.is_ahead { outlook.shown } else { session.game }
  rest = at_rest(game.sky, game.storm, game.turn)
  played = playback.current else return rest
  if wants_stillness() { return rest }
  during(played.report, game.sky, game.turn, F64((Clock.monotonic() - played.began).ms()) / 1000.0)
}

// This turn's stars don't shine until the playback has carried them up.
fn stars_in_place() -> Int {
  outlook.shown.stars - (playback.current?.report.work.count(work => work.deed == :star) else 0)
}

fn draw(pen: Pen, edit clouds: Clouds, seconds: F64) {
  pose = current_pose()
  figure = figure_of(save.book.voyage, outlook.shown.stars)
  draw_night(pen, seconds)
  clouds.draw_planet(pen, session.game.sky, pose.turns)
  clouds.draw_storm(pen, session.game.storm.row, pose.storm_column, seconds)
  draw_dusk(pen)
  draw_figure(pen, figure, stars_in_place(), seconds)
  draw_moorings(pen, session.game.sky, hand.open_tiles, hand.kind)
  draw_town(pen, Pose { ..pose, pieces: pose.pieces.filter(it => not is_aimed(it)) }, seconds)
  draw_rising_stars(pen, figure, stars_in_place(), pose)
  if hand.subject is some(spot) { draw_hand(pen, pose, spot, seconds) }
  draw_shipments(pen, outlook.shipments)

  // The threads' tags count from today, so they'd mislead on a later turn's sky.
  if hand.subject is some(spot) and playback.current is none and not looking.is_ahead {
    draw_threads(pen, outlook.planned, spot, outlook.events)
  }
}

fn draw_hand(pen: Pen, pose: Pose, spot: Spot, seconds: F64) {
  if hand.aim is none {
    // The pick rides along with its district.
    piece = pose.pieces.first_where(piece => piece.district.id == hand.picked_id) else return
    return draw_frame(pen, piece.row, piece.column, cream)
  }

  draw_frame(
    pen,
    F64(spot.row),
    F64(spot.column),
    if hand.objection is none { cream } else { "#ff9d8a" },
  )
  if hand.trial is none { return }
  shown = at_rest(outlook.shown.sky, outlook.shown.storm, outlook.shown.turn)
  piece = shown.pieces.first_where(it => is_aimed(it)) else return
  draw_piece(pen, piece, seconds, opacity: 0.8)
  if piece.spot != spot { draw_frame(pen, piece.row, piece.column, violet) }
}

fn is_aimed(piece: Piece) -> Bool {
  hand.trial is not none and piece.district.id == hand.subject_id
}

pub fn animate(canvas: HTMLCanvasElement) {
  pen = canvas.get_context("2d") else return
  var clouds = Clouds(sharpness_for(canvas))
  loop {
    now = await Window.next_frame()
    fit(pen)
    if clouds.sharpness < sharpness_for(canvas) or clouds.are_wiped() {
      clouds = Clouds(sharpness_for(canvas))
    }

    draw(pen, edit clouds, if wants_stillness() { 0.0 } else { now / 1000.0 })
  }
}
