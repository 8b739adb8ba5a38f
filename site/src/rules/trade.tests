import ./sky { Column }
import ./sketch { scattered, sketch, stock_up, stocks }

// Each district's food, after a trade in which the first tile of the top band began with `crates`.
fn food_after(lines: [Str], crates: Int) -> List<Int> {
  var sky = sketch(lines)
  stock_up(edit sky, 0, 0, :food, crates)
  _ = trade(edit sky)
  stocks(sky, :food)
}

test "food crosses between doors that face each other" {
  expect food_after(["f", "H"], 4) == [0, 4]
}

test "nothing crosses if either door faces away, or the two are a tile apart" {
  expect food_after(["F", "H"], 4) == [4, 0]
  expect food_after(["f", "h"], 4) == [4, 0]
  expect food_after(["f", ".H"], 4) == [4, 0]
  expect food_after(["f", "", "H"], 4) == [4, 0]
  expect food_after(["f.H"], 4) == [4, 0]
}

test "a raft is linked round the edge, but the poles aren't linked" {
  expect food_after(["F..........H"], 4) == [0, 4]
  expect food_after(["F", "", "", "", "h"], 4) == [4, 0]
}

test "a dock has a door on both sides, and passes goods on" {
  expect food_after(["f", "D", "H"], 8) == [0, 2, 6]
}

test "each crate goes to whoever has least just then" {
  var sky = sketch(["hFh"])
  stock_up(edit sky, 0, 0, :food, 3)
  stock_up(edit sky, 0, 1, :food, 5)
  expect trade(edit sky).map(crossing => crossing.to.column) == [2, 2, 2, 0, 2]
  expect stocks(sky, :food) == [4, 0, 4]
}

test "in a tie, the district that's about to slide away goes first" {
  expect food_after(["fH", "H"], 1) == [0, 0, 1]
}

// The dock's four partners are all empty, so each crate goes to the next in the order of ties.
test "a tie goes north, south, west and then east, even round the edge" (column: Column) {
  dock = Spot { row: 1, column }
  homes = [Spot { row: 0, column }, Spot { row: 2, column }, dock.beside(-1), dock.beside(1)]
  var sky = sketch([])
  sky.put(dock, District { id: 0, kind: :dock, facing: :north, food: 4 })
  for index, spot in homes {
    sky.put(spot, District {
      id: 1 + index,
      kind: :home,
      facing: if index == 0 { :south } else { :north },
    })
  }

  expect trade(edit sky).map(crossing => crossing.to) == homes
}

test "a full store takes no more, and nobody takes what it has no use for" {
  expect food_after(["f", "H"], 8) == [2, 6]
  expect food_after(["f", "O"], 8) == [8, 0]
}

test "homes share food, but never give it back to a dock or a farm" {
  expect food_after(["HH"], 5) == [3, 2]
  expect food_after(["hD", "F"], 5) == [5, 0, 0]
}

test "lenses go from a home, through a dock, to an observatory" {
  var sky = sketch(["HD", ".O"])
  stock_up(edit sky, 0, 0, :lenses, 5)
  _ = trade(edit sky)
  expect stocks(sky, :lenses) == [0, 0, 5]
}

// Generated districts are crowded into a corner, so that their doors meet.
test "trade comes to an end, and a second one has nothing to do" (placed: [(Spot, District)]) {
  var sky = scattered(
    placed.map(((spot, found)) => (Spot { row: spot.row % 3, column: spot.column % 3 }, found))
  )
  _ = trade(edit sky)
  expect trade(edit sky).is_empty()
}
