import ./charters { Charter }
import ./sketch { busy_game }
import ./sky { Spot }

fn first_harvest_with_farm() -> Game {
  var game = Game(Charter.first_harvest.setup())
  game.play(:moor(Spot { row: 2, column: 8 }, :farm, :north))
  game
}

test "any turn after a win gives the winning turn" {
  future = Future(first_harvest_with_farm())
  expect [0, 13, 14, 15, 30].map(turn => future.on(turn).turn) == [0, 13, 14, 14, 14]
  expect (future.on(20).stars, future.on(20).coins) == (4, 17)
}

test "only the stars that are still to come are marked" {
  future = Future(first_harvest_with_farm())
  expect future.star_turns() == [9, 10, 13, 14]
  expect Future(future.on(9)).star_turns() == [10, 13, 14]
  expect Future(future.ending()).star_turns().is_empty()
}

test "in a busy sky, each turn that's foreseen is the one that's then played" (seed: Int) {
  var game = busy_game(seed), starry = List<Int>()
  future = Future(game)
  while game.outcome() == :playing {
    report = game.end_turn()
    if report.work.any(work => work.deed == :star) { starry.push(game.turn) }
    expect future.on(game.turn) == game
  }

  expect future.ending() == game and future.star_turns() == starry
}
