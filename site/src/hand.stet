// What the player is about to moor, and what they're pointing at.
import ./rules/district { Facing, Kind }
import ./rules/game { Game, Move, Refusal }
import ./rules/sky { Spot, column_count, row_count }
import ./session

pub var kind = Kind.farm
pub var facing = Facing.north

// The cursor stays on its tile as the bands slide. The selection is an id, so it follows a
// district.
pub var cursor: Spot? = none
pub var selected: Int? = none

// The tile that the side panel describes.
pub live subject: Spot? = @cursor else selected_spot()

fn selected_spot() -> Spot? { session.game.sky.find(try @selected) }

// The move that a click would make, if the cursor is on an empty tile.
live mooring: Move? = match @cursor {
  some(spot) if session.game.sky.at(spot) is none => :moor(spot, @kind, @facing)
  else => none
}

pub live objection: Refusal? = if @mooring is some(move) {
  session.game.refusal(move)
} else {
  none
}

// The game as it would be after that click.
pub live trial: Game? = if @mooring is some(move) { session.game.tried(move) } else { none }

pub fn choose(chosen: Kind) { @kind = chosen }

pub fn face(side: Facing) { @facing = side }

pub fn aim(spot: Spot?) { @cursor = spot }

// The first step only shows the cursor. It wraps as the bands do, but stops at the poles.
pub fn step(rows: Int, columns: Int) {
  from = @subject else return aim(Spot { row: row_count / 2, column: column_count / 2 })
  aim(Spot { ..from.beside(columns), row: (from.row + rows).clamp(0, row_count - 1) })
}

pub fn let_go() {
  @cursor = none
  @selected = none
}

// Moors a district on an empty tile, and selects whatever is then on it.
pub fn press(spot: Spot) {
  if session.game.sky.at(spot) is none and not session.attempt(:moor(spot, @kind, @facing)) {
    return
  }

  @selected = session.game.sky.at(spot)?.id
}

// Selects a district wherever it is, and has the side panel follow it.
pub fn pick(id: Int) {
  @cursor = none
  @selected = id
}

// A finger can't hover, so its first tap on an empty tile only aims.
pub fn tap(spot: Spot) {
  if session.game.sky.at(spot) is none and @cursor != spot { return aim(spot) }
  press(spot)
  if session.game.sky.at(spot) is not none { @cursor = none }
}

// This turns the door of the district that's about to be moored, which is free.
pub fn turn_door() { @facing = @facing.opposite() }
