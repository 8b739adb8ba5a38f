// A band's districts written as a line of text.
//
// A dot is an empty tile, and F, H, D and O are a farm, a home, a dock and an observatory. A
// capital faces north, and a small letter faces south. Tiles that are left off the end are empty.
import ./district { District, Facing, Kind }
import ./sky { Column, Row, Spot, Tiles, column_count }

pub table kind_of(letter: u8) -> Kind? {
  'F' or 'f' => :farm
  'H' or 'h' => :home
  'D' or 'd' => :dock
  'O' or 'o' => :observatory
  else       => none
}

pub fn facing_of(letter: u8) -> Facing {
  if letter is 'A'..='Z' { :north } else { :south }
}

// The ids are negative, which leaves the others for the districts that the player moors.
pub fn read_tiles(row: Row, line: Str) -> Tiles {
  claim every column: Column {
    if result[column] is some(district) { district.id == -1 - Spot { row, column }.index() }
  }

  List.filled_by(column_count, column => {
    letter = try line.bytes.get(column)
    District {
      id: -1 - Spot { row, column }.index(),
      kind: try kind_of(letter),
      facing: facing_of(letter),
    }
  })
}
