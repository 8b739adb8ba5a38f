// The red storm, which throws small rafts from one band into the next.
import ./district { Good }
import ./sky {
  Band, Column, Row, Sky, Speed, Spot, column_count, east_of, have_same_weather, row_count,
}

// The storm lies on the line between the band `row` and the one below. It's two tiles wide, and
// `column` is the western one.
pub data Storm { row: Row, column: Column, drift: Speed = 0 } where row < row_count - 1

pub fn Storm.drifted(self) -> Storm {
  claim result.row == @row and result.drift == @drift
  claim (result.column - @column - @drift) % column_count == 0

  Storm { ..self, column: east_of(@column, @drift) }
}

pub fn Storm.covers(self, column: Column) -> Bool {
  claim result == ((column - @column).floor_mod(column_count) < 2)

  column == @column or column == east_of(@column, 1)
}

// A raft is a run of districts side by side, and a small one has one or two. This gives the two
// ends of the small raft that's on this column, which are the same for a lone district.
fn small_raft(band: Band, column: Column) -> (Column, Column)? {
  if not band.is_taken(column) { return none }
  west = if band.is_taken(east_of(column, -1)) { east_of(column, -1) } else { column }
  east = if band.is_taken(east_of(column, 1)) { east_of(column, 1) } else { column }
  if west != column and east != column { return none }
  if band.is_taken(east_of(west, -1)) or band.is_taken(east_of(east, 1)) { return none }
  (west, east)
}

// Whether the storm throws what's on this column of `from` into `to`.
fn Storm.throws(self, from: Band, to: Band, column: Column) -> Bool {
  (west, east) = small_raft(from, column) else return false
  (@covers(west) or @covers(east)) and not to.is_taken(west) and not to.is_taken(east)
}

// The rule as a player would put it: these tiles are a whole raft, the storm touches it, and
// there's room for all of it on the other side.
spec fn is_due(storm: Storm, from: Band, to: Band, west: Column, east: Column) -> Bool {
  (east == west or east == east_of(west, 1))
    and from.tiles[west] is not none
    and from.tiles[east] is not none
    and from.tiles[east_of(west, -1)] is none
    and from.tiles[east_of(east, 1)] is none
    and (storm.covers(west) or storm.covers(east))
    and to.tiles[west] is none
    and to.tiles[east] is none
}

spec fn is_thrown(storm: Storm, from: Band, to: Band, column: Column) -> Bool {
  is_due(storm, from, to, column, column)
    or is_due(storm, from, to, east_of(column, -1), column)
    or is_due(storm, from, to, column, east_of(column, 1))
}

// Whether the storm swaps this column's two tiles.
pub fn Storm.swaps(self, before: Sky, column: Column) -> Bool {
  claim result
    == (is_thrown(self, before.bands[@row], before.bands[@row + 1], column)
      or is_thrown(self, before.bands[@row + 1], before.bands[@row], column))

  upper = before.bands[@row]
  lower = before.bands[@row + 1]
  @throws(upper, lower, column) or @throws(lower, upper, column)
}

// The tile across the storm's line from this one, or the same tile if it's in another band.
pub fn Storm.across(self, spot: Spot) -> Spot {
  claim result.column == spot.column
  claim result.row == if @row <= spot.row <= @row + 1 { 2 * @row + 1 - spot.row } else { spot.row }

  if spot.row == @row { return Spot { ..spot, row: @row + 1 } }
  if spot.row == @row + 1 { return Spot { ..spot, row: @row } }
  spot
}

// Every raft is judged by the sky as the storm found it, so no raft goes before another.
pub fn Storm.blow(self, before: Sky) -> Sky {
  claim every spot: Spot {
    result.at(spot) == before.at(if @swaps(before, spot.column) { @across(spot) } else { spot })
  }

  claim every good: Good { result.crates(good) == before.crates(good) }
  claim have_same_weather(result, before)
  claim every limit: Int {
    if before.has_own_ids(limit) { result.has_own_ids(limit) }
  }

  var after = copy before
  for column in 0..column_count {
    invariant every spot: Spot {
      after.at(spot) == before.at(
        if spot.column < column and @swaps(before, spot.column) { @across(spot) } else { spot }
      )
    }

    if not @swaps(before, column) { continue }
    upper = Spot { row: @row, column }
    lower = Spot { row: @row + 1, column }
    after.put(upper, before.at(lower))
    after.put(lower, before.at(upper))
  }

  after
}

// What the storm must never do, whatever the rule says.
pub proof fn does_no_harm(storm: Storm, before: Sky, spot: Spot) {
  require before.at(spot) is not none

  spec after = storm.blow(before)
  spec other = storm.across(spot)
  spec west = Spot { ..spot, column: east_of(spot.column, -1) }
  spec east = Spot { ..spot, column: east_of(spot.column, 1) }

  // A district stays where it is, or else lands on a tile that was empty.
  claim after.at(spot) == before.at(spot)
    or (before.at(other) is none and after.at(other) == before.at(spot) and after.at(spot) is none)

  // No raft is torn apart.
  claim if before.at(east) is not none { (after.at(spot) is none) == (after.at(east) is none) }

  // A district with a neighbor at each end doesn't move, so a raft of three or more is safe.
  claim if before.at(west) is not none and before.at(east) is not none {
    after.at(spot) == before.at(spot)
  }

  if before.at(east) is not none { leaves_if_swapped(storm, before, east) }
}

// The storm neither loses a district nor brings a new one.
pub proof fn keeps_everyone(storm: Storm, before: Sky, id: Int) {
  claim (storm.blow(before).find(id) is none) == (before.find(id) is none)

  spec after = storm.blow(before)

  if before.find(id) is some(spot) {
    prove after.at(spot)?.id == id or after.at(storm.across(spot))?.id == id
  }
}

proof fn leaves_if_swapped(storm: Storm, before: Sky, spot: Spot) {
  require before.at(spot) is not none
  claim (storm.blow(before).at(spot) is none)
    == (storm.across(spot) != spot and storm.swaps(before, spot.column))
}
