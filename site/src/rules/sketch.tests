// Skies written as text, a band to a line, so that a test can show what it's about.
import random
import ./charters { open_sky }
import ./district { Climate, District, Facing, Good, Kind, capacity }
import ./game { Game }
import ./notation { read_tiles }
import ./sky { Band, Column, Row, Sky, Speed, Spot, all_spots, row_count }

const climates: List<Climate> = [:sunlit, :sheltered, :clear, :squally, :sunlit]
const speeds: List<Speed> = [1, -1, 2, -3, 3]

// Lines that are left off the end are empty.
pub fn sketch(lines: [Str]) -> Sky {
  Sky {
    bands: List.filled_by(row_count, row => Band {
      climate: climates[row],
      speed: speeds[row],
      tiles: read_tiles(row, lines.get(row) else ""),
    }),
  }
}

// A sky made from generated values. Each district gets an id of its own.
pub fn scattered(placed: [(Spot, District)]) -> Sky {
  var drawn = sketch([])
  for id, (spot, found) in placed { drawn.put(spot, District { ..found, id }) }
  drawn
}

// A game in which about half of the tiles are taken, so that doors meet and the storm has work.
// One district in five has a sail.
pub fn busy_game(seed: Int) -> Game {
  var rng = random.new(seed)
  var setup = open_sky(seed)
  for spot in all_spots() {
    if rng.chance(0.5) { continue }
    kind = Kind.all[rng.below(Kind.all.size)]
    setup.sky.put(spot, District {
      id: -1 - spot.index(),
      kind,
      facing: Facing.all[rng.below(2)],
      food: rng.below(capacity(kind, :food) + 1),
      lenses: rng.below(capacity(kind, :lenses) + 1),
      has_sail: rng.chance(0.2),
    })
  }

  setup.last_turn = 8 + rng.below(8)
  Game(setup)
}

pub fn stock_up(edit drawn: Sky, row: Row, column: Column, good: Good, crates: Int) {
  found = drawn.at(Spot { row, column }) else panic("there's no district there")
  drawn.put(Spot { row, column }, found.with_more(good, crates))
}

pub fn hoist(edit drawn: Sky, row: Row, column: Column) {
  found = drawn.at(Spot { row, column }) else panic("there's no district there")
  drawn.put(Spot { row, column }, District { ..found, has_sail: true })
}

// The row and the column of each sail, in reading order.
pub fn sails(drawn: Sky) -> List<(Int, Int)> {
  all_spots().filter(it => drawn.at(it)?.has_sail == true).map(it => (Int(it.row), Int(it.column)))
}

// What each district has of a good, in reading order.
pub fn stocks(drawn: Sky, good: Good) -> List<Int> {
  drawn.bands.flat_map(band => band.tiles.filter_map(tile => tile?.stock(good)))
}

pub fn lines_of(drawn: Sky) -> List<Text> {
  drawn.bands.map(band => band.tiles.map(letter_of).join(""))
}

fn letter_of(tile: District?) -> Text {
  found = tile else return "."
  letter = found.kind.label[..1]
  if found.facing == :north { letter } else { letter.lower_ascii() }
}
