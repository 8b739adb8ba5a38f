// What the player is about to moor, the tile that they aim at, and the district that's picked.
import ./looking
import ./mouse
import ./rules/district { Facing, Kind }
import ./rules/game { Game, Move, Refusal }
import ./rules/logbook { Voyage }
import ./rules/sky { Spot, all_spots, column_count, row_count }
import ./save
import ./session

pub var kind = Kind.farm
pub var facing = Facing.north

// An id is the number of the move that moored a district, so another tab's game may have the same
// one. This tells them apart, by the moves up to that one.
pub data Identity { id: Int, voyage: Voyage, seed: Int, moves: List<Move> }

pub fn identify(id: Int) -> Identity {
  moves = session.game.moves
  Identity {
    id,
    voyage: save.book.voyage,
    seed: save.book.seed,
    moves: moves[..(id + 1).clamp(0, moves.size)],
  }
}

// The aim stays on its tile as the bands slide, but the pick follows a district.
pub var aim: Spot? = none
var picked: Identity? = none

pub live picked_id: Int? = if @picked is some(it) and it == identify(it.id) { it.id } else { none }

// The tile in view that the card describes.
pub live subject: Spot? = @aim else picked_spot()

fn picked_spot() -> Spot? { looking.in_view.sky.find(try @picked_id) }

// Today's tile for the aim, if that's on one that's empty in the view.
pub live berth: Spot? = if @aim is some(spot) { berth_for(spot) } else { none }

pub fn berth_for(spot: Spot) -> Spot? {
  if looking.in_view.sky.at(spot) is not none { return none }
  looking.future.berth(looking.turn_in_view, spot)
}

// The tiles in view whose tile today is empty and in reach.
pub live open_tiles: List<Spot> = all_spots().filter(
  spot => berth_for(spot) is some(today)
    and session.game.sky.at(today) is none
    and session.game.sky.bands[today.row].is_in_reach
)

// The move that a click would make.
live mooring: Move? = if @berth is some(spot) { :moor(spot, @kind, @facing) } else { none }

pub live objection: Refusal? = if @mooring is some(move) {
  session.game.refusal(move)
} else {
  none
}

// The game as it would be after that click.
pub live trial: Game? = if @mooring is some(move) { session.game.tried(move) } else { none }

// The district that the card describes, which may be the one that's being aimed.
pub live subject_id: Int? = find_subject_id()

fn find_subject_id() -> Int? {
  if @berth is some(spot) {
    @trial?.sky.at(spot)?.id
  } else {
    looking.in_view.sky.at(try @subject)?.id
  }
}

pub fn choose(chosen: Kind) { @kind = chosen }

pub fn face(side: Facing) { @facing = side }

pub fn flip_facing() { @facing = @facing.opposite() }

pub fn aim_at(spot: Spot?) { @aim = spot }

// The mouse aims at whatever it's over.
pub fn hover(spot: Spot?) {
  mouse.take_aim()
  aim_at(spot)
}

// The first step only shows the aim. It wraps as the bands do, but stops at the poles.
pub fn step(rows: Int, columns: Int) {
  mouse.yield_aim()
  from = @subject else return aim_at(Spot { row: row_count / 2, column: column_count / 2 })
  aim_at(Spot { ..from.beside(columns), row: (from.row + rows).clamp(0, row_count - 1) })
}

// The card shows the pick whenever nothing is aimed at.
pub fn pick(id: Int?) { @picked = id.map(identify) }

// Picks a district and drops the aim, so that the card follows the district wherever it goes.
pub fn follow(id: Int) {
  mouse.yield_aim()
  aim_at(none)
  pick(id)
}

pub fn let_go() {
  hover(none)
  pick(none)
}
