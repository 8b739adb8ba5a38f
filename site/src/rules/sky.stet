// The planet's bands, what floats in them, and how they slide.
import ./district { Climate, District, Good }

pub const column_count = 12
pub const row_count = 5

// Columns run from west to east, and rows from north to south.
pub type Column = Int where 0 <= it < column_count
pub type Row = Int where 0 <= it < row_count
pub data Spot { row: Row, column: Column }

// Whole tiles a turn. A band with a negative speed runs backward, to the west.
pub type Speed = Int where -3 <= it <= 3

pub type Tiles = List<District?> where it.size == column_count

// Nothing can be moored in a band that's out of reach, though the storm can leave a raft there.
pub data Band {
  climate: Climate,
  speed: Speed,
  is_in_reach: Bool = true,
  tiles: Tiles = List.filled(column_count, none),
}

pub type Bands = List<Band> where it.size == row_count

// The column that's `steps` to the east, going round the planet if it has to.
pub fn east_of(column: Column, steps: Int) -> Column {
  require -column_count <= steps <= column_count
  claim (result - column - steps) % column_count == 0

  (column + steps).floor_mod(column_count)
}

pub fn Spot.beside(self, steps: Int) -> Spot { Spot { ..self, column: east_of(@column, steps) } }

pub fn Spot.index(self) -> Int { @row * column_count + @column }

// Every tile, in reading order.
pub fn all_spots() -> List<Spot> {
  claim result.size == row_count * column_count
  claim every spot: Spot { result[spot.index()] == spot }

  List.filled_by(row_count * column_count, index => Spot {
    row: index / column_count,
    column: index % column_count,
  })
}

pub spec fn crates_in(tile: District?, good: Good) -> Int {
  if tile is some(district) { district.stock(good) } else { 0 }
}

pub fn Band.is_taken(self, column: Column) -> Bool { @tiles[column] is not none }

pub fn Band.slid(self) -> Band {
  // Whatever is on a tile moves by exactly the band's speed, with its doors and its store.
  claim every column: Column { result.tiles[east_of(column, @speed)] == @tiles[column] }

  // Nothing is lost or doubled at the edge.
  claim is_permutation(result.tiles, @tiles)
  claim result == Band { ..self, tiles: result.tiles }

  first = east_of(0, -@speed)
  Band { ..self, tiles: @tiles[first..] + @tiles[..first] }
}

pub data Sky { bands: Bands }

pub fn Sky.at(self, spot: Spot) -> District? { @bands[spot.row].tiles[spot.column] }

// No two districts share an id, and every id is less than `limit`.
pub spec fn Sky.has_own_ids(self, limit: Int) -> Bool {
  every spot: Spot {
    if @at(spot) is some(district) {
      district.id < limit and every other: Spot { other == spot or @at(other)?.id != district.id }
    }
  }
}

pub fn Sky.find(self, id: Int) -> Spot? {
  claim if result is some(spot) { @at(spot)?.id == id }
  claim if result is none {
    every spot: Spot { @at(spot)?.id != id }
  }

  all_spots().first_where(spot => @at(spot)?.id == id)
}

pub fn Sky.put(edit self, spot: Spot, tile: District?) {
  claim have_same_weather(self, old self)
  claim every other: Spot {
    @at(other) == if other == spot { tile } else { (old self).at(other) }
  }

  claim every good: Good {
    @crates(good)
      == (old self).crates(good) - crates_in((old self).at(spot), good) + crates_in(tile, good)
  }

  @bands[spot.row].tiles[spot.column] = tile
}

pub spec fn Sky.crates(self, good: Good) -> Int {
  @bands.sum(band => band.tiles.sum(tile => crates_in(tile, good)))
}

pub spec fn have_same_weather(a: Sky, b: Sky) -> Bool {
  every row: Row {
    a.bands[row].speed == b.bands[row].speed
      and a.bands[row].climate == b.bands[row].climate
      and a.bands[row].is_in_reach == b.bands[row].is_in_reach
  }
}

// The same district is on every tile of the same bands, whatever has happened to its store.
pub spec fn have_same_districts(a: Sky, b: Sky) -> Bool {
  every spot: Spot {
    a.at(spot).map(it => it.emptied()) == b.at(spot).map(it => it.emptied())
  }
}

pub fn Sky.slid(self) -> Sky {
  claim every row: Row { result.bands[row] == @bands[row].slid() }
  claim every good: Good { result.crates(good) == @crates(good) }
  claim every limit: Int {
    if @has_own_ids(limit) { result.has_own_ids(limit) }
  }

  after = Sky { bands: @bands.map(band => band.slid()) }
  proof sliding_keeps_ids(self, after)
  after
}

// Where whatever slides onto this tile comes from.
spec fn Sky.upwind_of(self, spot: Spot) -> Spot {
  opaque

  claim result.row == spot.row and east_of(result.column, @bands[spot.row].speed) == spot.column

  spot.beside(-@bands[spot.row].speed)
}

proof fn sliding_keeps_ids(before: Sky, after: Sky) {
  require every row: Row { after.bands[row] == before.bands[row].slid() }
  claim every limit: Int {
    if before.has_own_ids(limit) { after.has_own_ids(limit) }
  }

  prove every spot: Spot { after.at(spot) == before.at(before.upwind_of(spot)) }
  prove every a: Spot {
    every b: Spot { a == b or before.upwind_of(a) != before.upwind_of(b) }
  }
}
