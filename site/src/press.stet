// What each kind of press on the board does, and why. A press brings the aim to its tile. Unless
// that's all it does, it then picks the district that's there, or moors a new one.
import ./hand
import ./looking
import ./mouse
import ./picture/layout { Point, is_on_tile, spot_at }
import ./rules/sky { Spot }
import ./scene { current_pose }
import ./session

// A click or a tap.
pub fn with_pointer(event: PointerEvent) {
  point = mouse.take_point_pressed(event)

  // A press that's off the tiles lets go of the aim and the pick.
  spot = spot_at(point) else return hand.let_go()

  // The player means the district that they see, even if its tile is another.
  if drawn_instead(point, spot) is some(id) { return hand.follow(id) }

  // This goes by what the card said before the press, so it's asked before the aim moves.
  is_only_aiming = only_aims(event, spot)
  if event.touch {
    hand.aim_at(spot)
    if not is_only_aiming { at_aim() }
  } else if not would_pay_twice(event) {
    mouse.note_click(is_only_aiming)
    hand.hover(spot)

    // A mouse stays over its tile, so it keeps its aim there.
    if not is_only_aiming { pick_or_moor(spot) }
  }
}

// Enter, Space, the card's "Moor it here", or a tap that does more than aim. None of these stays
// over the tile, so the card then follows the district.
pub fn at_aim() {
  spot = hand.aim else return
  pick_or_moor(spot)
  if looking.in_view.sky.at(spot) is not none and hand.picked_id is some(id) { hand.follow(id) }
}

// The district that's drawn at this point, if a press on the tile there might miss it.
fn drawn_instead(point: Point, spot: Spot) -> Int? {
  id = try current_pose().pieces.last_where(it => is_on_tile(point, it.row, it.column))?.district.id
  is_meant = if looking.is_ahead {
    // A district that's aimed can change where the others are drawn. It can't be picked itself, and
    // a press on the tile that it's aimed at means to moor it.
    hand.aim != spot and session.game.sky.find(id) is not none
  } else {
    // While a turn is played back, a district is drawn over tiles that it has already left.
    session.game.sky.at(spot)?.id != id
  }

  if is_meant { id } else { none }
}

// Nothing is moored on one tile while the card tells of another, so such a press only aims.
fn only_aims(event: PointerEvent, spot: Spot) -> Bool {
  is_empty = looking.in_view.sky.at(spot) is none

  // A finger can't hover, so its first tap on an empty tile aims. In a later turn's view a taken
  // tile may look empty too, since a district that's aimed can move the others.
  if event.touch { return hand.aim != spot and (is_empty or looking.is_ahead) }

  // A pen that can't hover loses its aim each time it's lifted, so a pick mustn't hold it up.
  told = if mouse.is_hovering { hand.subject } else { hand.aim }

  // With nothing aimed at or picked, there's no other tile for a click to mean.
  is_empty and told is not none and told != spot
}

// Mooring can change which later turn is shown, and where things are on it. So the second half of a
// double click is ignored there, unless the first half only aimed.
fn would_pay_twice(event: PointerEvent) -> Bool {
  looking.is_ahead and event.click_count >= 2 and not mouse.has_only_aimed
}

// Picks the district that's on this tile in the view, or else moors one today that will get there.
fn pick_or_moor(spot: Spot) {
  today = hand.berth_for(spot) else return hand.pick(looking.in_view.sky.at(spot)?.id)
  if not session.attempt(:moor(today, hand.kind, hand.facing)) { return }
  hand.pick(session.game.sky.at(today)?.id)

  // The storm or a win may have put it somewhere else in the view, and the card follows it.
  if hand.picked_id is some(id) and looking.in_view.sky.find(id) != spot { hand.aim_at(none) }
}
