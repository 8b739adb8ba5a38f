import ./sketch { lines_of, scattered, sketch }

test "each band slides at its own speed, and wraps at both edges" {
  before = sketch(["f..........F", "Hd", "..........Oo", "..D", ".........D"])
  expect lines_of(before.slid()) == [
    "Ff..........",
    "d..........H",
    "Oo..........",
    "...........D",
    "D...........",
  ]
}

test "after twelve turns everything is back where it began" (placed: [(Spot, District)]) {
  before = scattered(placed)
  var after = copy before
  for _ in 0..column_count { after = after.slid() }
  expect after == before
}
