import random
import ./sketch { hoist, lines_of, sails, sketch }

// The top two bands, after a storm between them has blown on `column` and the next one.
fn blown(upper: Str, lower: Str, column: Column = 4) -> List<Text> {
  lines_of(Storm { row: 0, column }.blow(sketch([upper, lower])))[..2]
}

test "a lone district is thrown either way" {
  expect blown("....f", ".....H") == [".....H......", "....f......."]
}

test "a pair is thrown whole, even if the storm only touches one end" {
  expect blown("...fD", "") == ["............", "...fD......."]
  expect blown("", ".....Ho") == [".....Ho.....", "............"]
}

test "a raft beside the storm is left alone" {
  expect blown("..fD..O", "") == ["..fD..O.....", "............"]
}

test "a raft of three is too heavy" {
  expect blown("..fDf", ".....HDH") == ["..fDf.......", ".....HDH...."]
}

test "a pair stays if there's room for only half of it" {
  expect blown("...fD", "...H") == ["...fD.......", "...H........"]
}

test "two rafts that face each other both stay" {
  expect blown("....f", "....H") == ["....f.......", "....H......."]
}

test "rafts and the storm reach round the edge" {
  expect blown("f..........D", "", column: 10) == ["............", "f..........D"]
  expect blown("f", "", column: 11) == ["............", "f..........."]
  expect blown("ff.........D", "", column: 11) == ["ff.........D", "............"]
}

test "the other bands are left alone" {
  before = sketch(["....f", "", "", "....O"])
  expect Storm { row: 1, column: 4 }.blow(before) == before
}

test "the storm drifts, and wraps too" {
  expect Storm { row: 2, column: 0, drift: -1 }.drifted() == Storm { row: 2, column: 11, drift: -1 }
}

// As `blown`, with sails on these columns of the upper band. It counts the sails that are left too.
fn sailed(upper: Str, lower: Str, columns: [Column]) -> (List<Text>, Int) {
  var before = sketch([upper, lower])
  for column in columns { hoist(edit before, 0, column) }
  after = Storm { row: 0, column: 4 }.blow(before)
  (lines_of(after)[..2], sails(after).size)
}

test "a sail on any district of a long raft has it thrown whole, and is used up" {
  expect sailed("fDHoD", "", [each(0..5)]) == (["............", "fDHoD......."], 0)
}

test "a throw uses up every sail on the raft, even one that it didn't need" {
  expect sailed("..fDf", "", [2, 3, 4]) == (["............", "..fDf......."], 0)
  expect sailed("....f", "", [4]) == (["............", "....f......."], 0)
}

test "a raft keeps its sail if it isn't caught, or if any of it has no room" {
  expect sailed(".fDf", "", [3]) == ([".fDf........", "............"], 1)
  expect sailed("fDHoD", "H", [4]) == (["fDHoD.......", "H..........."], 1)
}

test "a sail does nothing for the raft beyond a gap" {
  expect sailed("..fDf.D", "", [6]) == (["..fDf.D.....", "............"], 1)
}

test "a sail counts round the edge, and on a raft that rings the planet" {
  expect sailed("fDHoD.....DH", "", [10]) == (["............", "fDHoD.....DH"], 0)
  expect sailed("fDDDDDDDDDDH", "", [9]) == (["............", "fDDDDDDDDDDH"], 0)
  expect sailed("fDDDDDDDDDDH", "", []) == (["fDDDDDDDDDDH", "............"], 0)
}

test "a raft that another lands beside keeps its sail, and so does one in a third band" {
  var before = sketch(["..fDf", "HD", "....O"])
  for (row, column) in [(0, 2), (1, 1), (2, 4)] { hoist(edit before, row, column) }
  after = Storm { row: 0, column: 4 }.blow(before)
  expect lines_of(after)[1] == "HDfDf......." and sails(after) == [(1, 1), (2, 4)]
}

// A band's rafts, found by cutting it at each gap and then joining its two ends.
fn rafts_in(band: Band) -> List<List<Column>> {
  var runs: List<List<Column>> = [[]]
  for column in 0..column_count {
    if band.tiles[column] is none { runs.push([]) } else { runs[runs.size - 1].push(column) }
  }

  if runs.size > 1 and runs.pop() is some(last) { runs[0].append(last) }
  runs
}

// The storm as the README tells it, a raft at a time.
fn blown_slowly(storm: Storm, before: Sky) -> Sky {
  var after = copy before
  for (from, to) in [(storm.row, storm.row + 1), (storm.row + 1, storm.row)] {
    tiles = before.bands[from].tiles
    for raft in rafts_in(before.bands[from]) {
      if raft.size > 2 and raft.all(it => tiles[it]?.has_sail == false) { continue }
      if not raft.has(storm.column) and not raft.has((storm.column + 1) % 12) { continue }
      if raft.any(it => before.bands[to].tiles[it] is not none) { continue }
      for column in raft {
        after.bands[from].tiles[column] = none
        after.bands[to].tiles[column] = tiles[column].map(it => District { ..it, has_sail: false })
      }
    }
  }

  after
}

test "the storm agrees with a slow model, in bands from empty to full" (seed: Int, storm: Storm) {
  var rng = random.new(seed), before = sketch([])
  sail_chance = each(0.0, 0.25)
  for row in 0..row_count {
    fullness = [0.0, 0.1, 0.5, 0.8, 1.0][rng.below(5)]
    for column in 0..column_count {
      if not rng.chance(fullness) { continue }
      spot = Spot { row, column }
      has_sail = rng.chance(sail_chance)
      before.put(spot, District { id: spot.index(), kind: :dock, facing: :north, has_sail })
    }
  }

  expect storm.blow(before) == blown_slowly(storm, before)
}
