import ./sketch { sketch, stock_up, stocks }

// A sketch's first three bands are sunlit, sheltered and clear.
test "a farm grows two crates a turn until it's full" {
  var sky = sketch(["F.F.F"])
  stock_up(edit sky, 0, 2, :food, 7)
  stock_up(edit sky, 0, 4, :food, 8)
  expect work(edit sky).map(it => it.deed) == [:harvest(2), :harvest(1)]
  expect stocks(sky, :food) == [2, 8, 8]
}

test "a home turns food into a lens, and still eats when its shelves are full" {
  var sky = sketch(["", "H.H.H"])
  stock_up(edit sky, 1, 2, :food, 2)
  stock_up(edit sky, 1, 4, :food, 1)
  stock_up(edit sky, 1, 4, :lenses, 6)
  expect work(edit sky).map(it => (it.spot.column, it.deed)) == [(2, :meal), (4, :meal)]
  expect stocks(sky, :food) == [0, 1, 0] and stocks(sky, :lenses) == [0, 1, 6]
}

test "an observatory charts one star a turn, for three lenses" {
  var sky = sketch(["", "", "O.O.O"])
  for (column, lenses) in [(0, 2), (2, 3), (4, 7)] {
    stock_up(edit sky, 2, column, :lenses, lenses)
  }

  expect work(edit sky).map(it => (it.spot.column, it.deed)) == [(2, :star), (4, :star)]
  expect stocks(sky, :lenses) == [2, 0, 4]
}

test "nothing works in the wrong climate" {
  var sky = sketch(["H", "O", "F", "F"])
  stock_up(edit sky, 0, 0, :food, 3)
  stock_up(edit sky, 1, 0, :lenses, 3)
  expect work(edit sky).is_empty()
}
