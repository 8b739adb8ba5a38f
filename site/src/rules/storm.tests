import ./sketch { lines_of, sketch }

// The top two bands, after a storm between them has blown on `column` and the next one.
fn blown(upper: Str, lower: Str, column: Column = 4) -> List<Text> {
  lines_of(Storm { row: 0, column }.blow(sketch([upper, lower])))[..2]
}

test "a lone district is thrown either way" {
  expect blown("....f", ".....H") == [".....H......", "....f......."]
}

test "a pair is thrown whole, even if the storm only touches one end" {
  expect blown("...fD", "") == ["............", "...fD......."]
  expect blown("", ".....Ho") == [".....Ho.....", "............"]
}

test "a raft beside the storm is left alone" {
  expect blown("..fD..O", "") == ["..fD..O.....", "............"]
}

test "a raft of three is too heavy" {
  expect blown("..fDf", ".....HDH") == ["..fDf.......", ".....HDH...."]
}

test "a pair stays if there's room for only half of it" {
  expect blown("...fD", "...H") == ["...fD.......", "...H........"]
}

test "two rafts that face each other both stay" {
  expect blown("....f", "....H") == ["....f.......", "....H......."]
}

test "rafts and the storm reach round the edge" {
  expect blown("f..........D", "", column: 10) == ["............", "f..........D"]
  expect blown("f", "", column: 11) == ["............", "f..........."]
  expect blown("ff.........D", "", column: 11) == ["ff.........D", "............"]
}

test "the other bands are left alone" {
  before = sketch(["....f", "", "", "....O"])
  expect Storm { row: 1, column: 4 }.blow(before) == before
}

test "the storm drifts, and wraps too" {
  expect Storm { row: 2, column: 0, drift: -1 }.drifted() == Storm { row: 2, column: 11, drift: -1 }
}
