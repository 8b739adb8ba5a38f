// The red storm, which throws small rafts from one band into the next.
import ./district { District, Good }
import ./sky {
  Band, Column, Row, Sky, Speed, Spot, column_count, east_of, have_same_weather, row_count,
}

// The storm lies on the line between the band `row` and the one below. It's two tiles wide, and
// `column` is the western one.
pub data Storm { row: Row, column: Column, drift: Speed = 0 } where row < row_count - 1

pub fn Storm.drifted(self) -> Storm {
  claim result.row == @row and result.drift == @drift
  claim (result.column - @column - @drift) % column_count == 0

  Storm { ..self, column: east_of(@column, @drift) }
}

pub fn Storm.covers(self, column: Column) -> Bool {
  claim result == ((column - @column).floor_mod(column_count) < 2)

  column == @column or column == east_of(@column, 1)
}

// A raft is a run of districts side by side, which may go right round the planet. This gives the
// columns of the one that has a district on `column`.
fn raft_on(band: Band, column: Column) -> List<Column> {
  proved require band.is_taken(column)
  claim every other: Column { result.has(other) == share_a_raft(band, column, other) }
  claim (result.size <= 2) == not is_among_three(band, column)

  var raft: List<Column> = [column], west = column, east = column
  while raft.size < column_count {
    invariant raft.size == east - west + 1 + (if west <= east { 0 } else { column_count })
    invariant is_between(west, column, east) and has_no_gap(band, west, east)
    invariant every other: Column { raft.has(other) == is_between(west, other, east) }
    decreases column_count - raft.size

    if band.is_taken(east_of(west, -1)) {
      west = east_of(west, -1)
      raft.push(west)
    } else if band.is_taken(east_of(east, 1)) {
      east = east_of(east, 1)
      raft.push(east)
    } else {
      break
    }
  }

  raft
}

// Whether the storm throws what's on this column of `from` into `to`.
fn Storm.throws(self, from: Band, to: Band, column: Column) -> Bool {
  claim result == is_thrown(self, from, to, column)

  if not from.is_taken(column) { return false }
  raft = raft_on(from, column)
  is_small = raft.size <= 2 or raft.any(it => from.tiles[it]?.has_sail == true)
  is_small and raft.any(it => @covers(it)) and not raft.any(it => to.is_taken(it))
}

// The rule as a player would put it: these one or two tiles are a whole raft, the storm touches it,
// and there's room for all of it on the other side.
spec fn is_due(storm: Storm, from: Band, to: Band, west: Column, east: Column) -> Bool {
  (east == west or east == east_of(west, 1))
    and from.tiles[west] is not none
    and from.tiles[east] is not none
    and from.tiles[east_of(west, -1)] is none
    and from.tiles[east_of(east, 1)] is none
    and (storm.covers(west) or storm.covers(east))
    and to.tiles[west] is none
    and to.tiles[east] is none
}

// Going east from `west` as far as `east`, and round the edge if need be, takes in this column.
spec fn is_between(west: Column, column: Column, east: Column) -> Bool {
  if west <= east { west <= column <= east } else { west <= column or column <= east }
}

spec fn has_no_gap(band: Band, west: Column, east: Column) -> Bool {
  every column in 0..column_count {
    if is_between(west, column, east) { band.tiles[column] is not none }
  }
}

spec fn share_a_raft(band: Band, a: Column, b: Column) -> Bool {
  has_no_gap(band, a, b) or has_no_gap(band, b, a)
}

// This column is one of three in a row that are all taken.
spec fn is_among_three(band: Band, column: Column) -> Bool {
  has_no_gap(band, east_of(column, -2), column)
    or has_no_gap(band, east_of(column, -1), east_of(column, 1))
    or has_no_gap(band, column, east_of(column, 2))
}

spec fn is_under_sail(band: Band, column: Column) -> Bool {
  any it in 0..column_count {
    share_a_raft(band, column, it) and band.tiles[it]?.has_sail == true
  }
}

// This column's raft, however long, has a sail, is touched by the storm, and has room.
spec fn is_due_under_sail(storm: Storm, from: Band, to: Band, column: Column) -> Bool {
  is_under_sail(from, column)
    and (any it in 0..column_count { share_a_raft(from, column, it) and storm.covers(it) })
    and not (any it in 0..column_count {
      share_a_raft(from, column, it) and to.tiles[it] is not none
    })
}

spec fn is_due_by_size(storm: Storm, from: Band, to: Band, column: Column) -> Bool {
  is_due(storm, from, to, column, column)
    or is_due(storm, from, to, east_of(column, -1), column)
    or is_due(storm, from, to, column, east_of(column, 1))
}

spec fn is_thrown(storm: Storm, from: Band, to: Band, column: Column) -> Bool {
  is_due_by_size(storm, from, to, column) or is_due_under_sail(storm, from, to, column)
}

// Whether the storm swaps this column's two tiles.
pub fn Storm.swaps(self, before: Sky, column: Column) -> Bool {
  claim result
    == (is_thrown(self, before.bands[@row], before.bands[@row + 1], column)
      or is_thrown(self, before.bands[@row + 1], before.bands[@row], column))

  upper = before.bands[@row]
  lower = before.bands[@row + 1]
  @throws(upper, lower, column) or @throws(lower, upper, column)
}

// The tile across the storm's line from this one, or the same tile if it's in another band.
pub fn Storm.across(self, spot: Spot) -> Spot {
  claim result.column == spot.column
  claim result.row == if @row <= spot.row <= @row + 1 { 2 * @row + 1 - spot.row } else { spot.row }

  if spot.row == @row { return Spot { ..spot, row: @row + 1 } }
  if spot.row == @row + 1 { return Spot { ..spot, row: @row } }
  spot
}

// What the storm leaves on a tile. A district that it throws there loses only its sail.
spec fn Storm.leaves(self, before: Sky, spot: Spot) -> District? {
  if @across(spot) == spot or not @swaps(before, spot.column) { return before.at(spot) }
  before.at(@across(spot)).map(it => District { ..it, has_sail: false })
}

// Every raft is judged by the sky as the storm found it, so no raft goes before another.
pub fn Storm.blow(self, before: Sky) -> Sky {
  claim every spot: Spot { result.at(spot) == @leaves(before, spot) }

  claim every good: Good { result.crates(good) == before.crates(good) }
  claim have_same_weather(result, before)
  claim every limit: Int {
    if before.has_own_ids(limit) { result.has_own_ids(limit) }
  }

  var after = copy before
  for column in 0..column_count {
    invariant every spot: Spot {
      after.at(spot) == if spot.column < column { @leaves(before, spot) } else { before.at(spot) }
    }

    if not @swaps(before, column) { continue }
    upper = Spot { row: @row, column }
    lower = Spot { row: @row + 1, column }
    after.put(upper, before.at(lower)?.without_sail())
    after.put(lower, before.at(upper)?.without_sail())
  }

  after
}

// What the storm must never do, whatever the rule says.
pub proof fn does_no_harm(storm: Storm, before: Sky, spot: Spot) {
  require before.at(spot) is not none

  spec after = storm.blow(before)
  spec other = storm.across(spot)
  spec west = Spot { ..spot, column: east_of(spot.column, -1) }
  spec east = Spot { ..spot, column: east_of(spot.column, 1) }

  // A district stays where it is, or else lands on a tile that was empty.
  claim after.at(spot) == before.at(spot)
    or (before.at(other) is none
      and after.at(other) == before.at(spot)?.without_sail()
      and after.at(spot) is none)

  // No raft is torn apart.
  claim if before.at(east) is not none { (after.at(spot) is none) == (after.at(east) is none) }

  // A district with a neighbor at each end doesn't move unless its raft has a sail, so any other
  // raft of three or more is safe.
  spec has_sail = is_under_sail(before.bands[spot.row], spot.column)
  claim if before.at(west) is not none and before.at(east) is not none and not has_sail {
    after.at(spot) == before.at(spot)
  }

  leaves_if_thrown(storm, before, spot)
  if before.at(east) is not none {
    leaves_if_thrown(storm, before, east)
    neighbors_go_together(storm, before.bands[spot.row], before.bands[other.row], spot.column)
  }
}

proof fn neighbors_go_together(storm: Storm, from: Band, to: Band, west: Column) {
  spec east = east_of(west, 1)

  require from.is_taken(west) and from.is_taken(east)

  claim is_thrown(storm, from, to, west) == is_thrown(storm, from, to, east)
}

// In a band with no sails, only a raft of one or two is thrown, and no district is changed.
pub proof fn blows_plainly_without_sails(storm: Storm, before: Sky, spot: Spot) {
  require every tile in before.bands[spot.row].tiles { tile?.has_sail != true }
  require before.at(spot) is not none

  spec other = storm.across(spot)
  spec goes = is_due_by_size(storm, before.bands[spot.row], before.bands[other.row], spot.column)
  claim storm.blow(before).at(if goes { other } else { spot }) == before.at(spot)

  leaves_if_thrown(storm, before, spot)
}

// The storm neither loses a district nor brings a new one.
pub proof fn keeps_everyone(storm: Storm, before: Sky, id: Int) {
  claim (storm.blow(before).find(id) is none) == (before.find(id) is none)

  spec after = storm.blow(before)

  if before.find(id) is some(spot) {
    prove after.at(spot)?.id == id or after.at(storm.across(spot))?.id == id
  }
}

proof fn leaves_if_thrown(storm: Storm, before: Sky, spot: Spot) {
  require before.at(spot) is not none
  claim (storm.blow(before).at(spot) is none)
    == is_thrown(storm, before.bands[spot.row], before.bands[storm.across(spot).row], spot.column)
}
