// The seven charters, and the open sky that comes after them.
import random
import ./district { Climate }
import ./game { Setup }
import ./notation { read_tiles }
import ./sky { Band, Sky, Speed, column_count, row_count }
import ./storm { Storm }

// A charter is won by charting every star of its constellation. `gold` and `silver` are the turns
// by which that earns a medal.
pub table Charter | title: Str | constellation: Str | stars: Int | gold: Int | silver: Int
    | last_turn: Size {
  first_harvest | "First Harvest"    | "the Kite"    | 4  | 14 | 18 | 30
  two_doors     | "Two Doors"        | "the Ladle"   | 5  | 16 | 22 | 35
  ferry         | "The Ferry"        | "the Heron"   | 6  | 16 | 22 | 35
  heavy_weather | "Heavy Weather"    | "the Anchor"  | 7  | 15 | 22 | 35
  long_throw    | "The Long Throw"   | "the Lantern" | 6  | 16 | 24 | 40
  far_fields    | "Far Fields"       | "the Whale"   | 8  | 19 | 27 | 40
  great_survey  | "The Great Survey" | "the Crown"   | 12 | 22 | 30 | 45
}

pub type Medal = gold | silver | bronze

pub fn Charter.medal_for(self, turn: Int) -> Medal {
  if turn <= @gold { :gold } else if turn <= @silver { :silver } else { :bronze }
}

pub fn Charter.next(self) -> Charter? { Charter.all.get(Int(self) + 1) }

type Reach = near | far

fn sky_of(rows: [(Climate, Speed, Reach, Str)]) -> Sky {
  claim result.has_own_ids(0)

  Sky {
    bands: List.filled_by(row_count, row => {
      (climate, speed, reach, line) = rows[row]
      Band { climate, speed, is_in_reach: reach == :near, tiles: read_tiles(row, line) }
    }),
  }
}

fn Charter.sky(self) -> Sky {
  match self {
    :first_harvest => sky_of([
      (:clear, 2, :near, "....o......."),
      (:sheltered, -1, :near, "......hDh..."),
      (:sunlit, 1, :near, "............"),
      (:squally, -2, :far, "........D..."),
      (:sheltered, 3, :far, "............"),
    ])
    :two_doors => sky_of([
      (:squally, -2, :far, "............"),
      (:sunlit, 1, :near, "..f........."),
      (:sheltered, -1, :near, "............"),
      (:clear, 3, :near, "........O..."),
      (:squally, 2, :far, "............"),
    ])
    :ferry => sky_of([
      (:squally, -3, :far, "............"),
      (:clear, 1, :near, "......oDo..."),
      (:sheltered, -2, :near, ".HDH........"),
      (:squally, 2, :near, "............"),
      (:sunlit, -1, :near, "............"),
    ])
    :heavy_weather => sky_of([
      (:squally, 3, :far, "............"),
      (:sunlit, -1, :near, "............"),
      (:sheltered, 1, :near, "............"),
      (:clear, -2, :near, "............"),
      (:squally, 2, :far, "............"),
    ])
    :long_throw => sky_of([
      (:clear, -1, :far, "............"),
      (:sheltered, 1, :near, ".hDh........"),
      (:sunlit, -2, :near, "......F....."),
      (:squally, 2, :far, "............"),
      (:clear, -3, :far, "............"),
    ])
    :far_fields => sky_of([
      (:squally, 3, :far, "............"),
      (:clear, -2, :near, "...o........"),
      (:sheltered, 1, :near, "......HDH..."),
      (:squally, -1, :near, "............"),
      (:sunlit, 2, :far, "............"),
    ])
    :great_survey => sky_of([
      (:clear, -1, :far, "............"),
      (:squally, 2, :near, "............"),
      (:sheltered, -2, :near, "............"),
      (:sunlit, 1, :near, "............"),
      (:sheltered, -3, :near, "............"),
    ])
  }
}

table storm_and_coins(charter: Charter) -> (Storm, Size) {
  :first_harvest => (Storm { row: 3, column: 5 }, 4)
  :two_doors     => (Storm { row: 3, column: 0 }, 7)
  :ferry         => (Storm { row: 0, column: 9 }, 8)
  :heavy_weather => (Storm { row: 1, column: 5 }, 24)
  :long_throw    => (Storm { row: 0, column: 7 }, 8)
  :far_fields    => (Storm { row: 3, column: 2, drift: 1 }, 12)
  :great_survey  => (Storm { row: 0, column: 4, drift: 1 }, 24)
}

pub fn Charter.setup(self) -> Setup {
  claim result.sky.has_own_ids(0)

  (storm, coins) = storm_and_coins(self)
  Setup { sky: @sky(), storm, coins, goal: @stars, last_turn: @last_turn }
}

pub const open_sky_turns = 40

// A planet of the seed's own, with no goal. It always has the three climates that a town needs,
// and six speeds to share among five bands, so at least two run each way.
pub fn open_sky(seed: Int) -> Setup {
  claim result.sky.has_own_ids(0)

  var rng = random.new(seed)
  var climates: List<Climate> = [
    :sunlit,
    :sheltered,
    :clear,
    :squally,
    if rng.chance(0.5) { :sunlit } else { :sheltered },
  ]
  var speeds: List<Speed> = [-3, -2, -1, 1, 2, 3]
  rng.shuffle(edit climates)
  rng.shuffle(edit speeds)
  bands = List.filled_by(row_count, row => Band { climate: climates[row], speed: speeds[row] })
  storm = Storm {
    row: rng.below(row_count - 1),
    column: rng.below(column_count),
    drift: rng.below(3) - 1,
  }

  Setup { sky: Sky { bands }, storm, coins: 24, goal: none, last_turn: open_sky_turns }
}
