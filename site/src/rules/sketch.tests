// Skies written as text, a band to a line, so that a test can show what it's about.
import ./district { Climate, District, Good }
import ./notation { read_tiles }
import ./sky { Band, Column, Row, Sky, Speed, Spot, row_count }

const climates: List<Climate> = [:sunlit, :sheltered, :clear, :squally, :sunlit]
const speeds: List<Speed> = [1, -1, 2, -3, 3]

// Lines that are left off the end are empty.
pub fn sketch(lines: [Str]) -> Sky {
  Sky {
    bands: List.filled_by(row_count, row => Band {
      climate: climates[row],
      speed: speeds[row],
      tiles: read_tiles(row, lines.get(row) else ""),
    }),
  }
}

// A sky made from generated values. Each district gets an id of its own.
pub fn scattered(placed: [(Spot, District)]) -> Sky {
  var drawn = sketch([])
  for id, (spot, found) in placed { drawn.put(spot, District { ..found, id }) }
  drawn
}

pub fn stock_up(edit drawn: Sky, row: Row, column: Column, good: Good, crates: Int) {
  found = drawn.at(Spot { row, column }) else panic("there's no district there")
  drawn.put(Spot { row, column }, found.with_more(good, crates))
}

// What each district has of a good, in reading order.
pub fn stocks(drawn: Sky, good: Good) -> List<Int> {
  drawn.bands.flat_map(band => band.tiles.filter_map(tile => tile?.stock(good)))
}

pub fn lines_of(drawn: Sky) -> List<Text> {
  drawn.bands.map(band => band.tiles.map(letter_of).join(""))
}

fn letter_of(tile: District?) -> Text {
  found = tile else return "."
  letter = found.kind.label[..1]
  if found.facing == :north { letter } else { letter.lower_ascii() }
}
