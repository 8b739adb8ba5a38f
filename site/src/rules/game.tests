import ./sketch { lines_of, sails, sketch, stock_up, stocks }

const farm_spot = Spot { row: 0, column: 0 }

// The bands run at 1, -1 and 2, and the storm is out of their way.
fn game_on(lines: [Str], coins: Size = 10, goal: Int? = none) -> Game {
  var sky = sketch(lines)
  sky.bands[4].is_in_reach = false
  Game(Setup { sky, storm: Storm { row: 3, column: 0 }, coins, goal, last_turn: 20 })
}

test "mooring, turning a door and salvaging each have their price" {
  var game = game_on([])
  game.play(:moor(farm_spot, :farm, :north))
  expect game.coins == 6 and lines_of(game.sky)[0] == "F..........."
  game.play(:turn_door(farm_spot))
  expect game.coins == 5 and lines_of(game.sky)[0] == "f..........."
  game.play(:salvage(farm_spot))
  expect game.coins == 7 and lines_of(game.sky)[0] == "............"
}

test "a turned door keeps the store, and salvage pays nothing for it" {
  var game = game_on(["H"])
  stock_up(edit game.sky, 0, 0, :food, 2)
  stock_up(edit game.sky, 0, 0, :lenses, 3)
  game.play(:turn_door(farm_spot))
  expect stocks(game.sky, :food) == [2] and stocks(game.sky, :lenses) == [3]
  game.play(:salvage(farm_spot))
  expect game.coins == 10 - 1 + 2
}

test "no door can be turned in a band that's out of reach, even with coins to spare" {
  var game = game_on(["", "", "", "", "F"])
  expect game.play(:turn_door(Spot { row: 4, column: 0 })) fails Refusal.out_of_reach
}

test "each refusal has its reason" {
  game = game_on(["FD", "", "", "", "F"], coins: 0)
  empty = Spot { row: 1, column: 0 }
  far = Spot { row: 4, column: 0 }
  expect game.refusal(:moor(farm_spot, :dock, :north)) == Refusal.taken
  expect game.refusal(:moor(empty, :dock, :north)) == Refusal.too_poor
  expect game.refusal(:turn_door(farm_spot)) == Refusal.too_poor
  expect game.refusal(:turn_door(farm_spot.beside(1))) == Refusal.no_door_to_turn
  expect game.refusal(:salvage(empty)) == Refusal.nothing_there
  expect game.refusal(:salvage(far)) == Refusal.out_of_reach
  expect game.refusal(:moor(far.beside(1), :dock, :north)) == Refusal.out_of_reach
}

test "any kind of district can have one sail, for two coins" {
  var game = game_on([each("F", "H", "D", "O")])
  game.play(:hoist_sail(farm_spot))
  expect game.play(:hoist_sail(farm_spot)) fails Refusal.already_hoisted
  expect game.coins == 8 and sails(game.sky) == [(0, 0)]
}

test "a sail needs a district, a band that's in reach, and both coins" {
  game = game_on(["F", "", "", "", "F"], coins: 2)
  expect game.refusal(:hoist_sail(farm_spot)) is none
  expect game.refusal(:hoist_sail(farm_spot.beside(1))) == Refusal.nothing_there
  expect game.refusal(:hoist_sail(Spot { row: 4, column: 0 })) == Refusal.out_of_reach
  expect game_on(["F"], coins: 1).refusal(:hoist_sail(farm_spot)) == Refusal.too_poor
}

test "a sail outlasts a turned door, a new neighbor and a turn, and salvage pays nothing for it" {
  var game = game_on(["F"])
  game.play(:hoist_sail(farm_spot))
  game.play(:turn_door(farm_spot))
  game.play(:moor(farm_spot.beside(1), :dock, :north))
  game.play(:end_turn)
  expect game.coins == 5 and sails(game.sky) == [(0, 1)]
  game.play(:salvage(farm_spot.beside(1)))
  expect game.coins == 7
  game.play(:moor(farm_spot.beside(1), :farm, :north))
  expect sails(game.sky).is_empty()
}

test "the last coin can be spent" {
  var game = game_on([], coins: 4)
  game.play(:moor(farm_spot, :farm, :north))
  expect game.coins == 0
}

test "districts that only brush past during a slide don't trade" {
  var game = game_on(["f", ".H"])
  for _ in 0..20 { expect game.end_turn().crossings.is_empty() }
  expect game.outcome() == :out_of_time
  expect game.play(:end_turn) fails Refusal.game_over
}

// The farm meets the home on turn 2, with two crates, and on turn 8. The observatory meets the
// dock on turns 1, 5 and 9, and by turn 9 the home has ground three lenses.
test "food becomes coins and lenses, and lenses become a star" {
  var game = game_on(["f", "....HD", "..O"], coins: 0, goal: 1)
  for _ in 0..8 { game.play(:end_turn) }
  expect (game.coins, game.stars, game.outcome()) == (3, 0, :playing)
  game.play(:end_turn)
  expect (game.coins, game.stars, game.outcome()) == (4, 1, :won)
}

test "a raft that the storm throws trades in the same turn" {
  var game = game_on(["", "", "..........d", "", ".........D"])
  game.sky.put(
    Spot { row: 2, column: 10 },
    District { id: -1, kind: :dock, facing: :north, food: 2 },
  )
  report = game.end_turn()
  expect lines_of(report.blown)[2..] == ["D...........", "D...........", "............"]
  expect report.crossings.size == 1
}
