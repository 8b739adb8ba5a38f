import ./sketch { lines_of, sails, stocks }
import ./sky { Spot }

fn farm_at(column: Int) -> Move { :moor(Spot { row: 2, column }, :farm, :north) }

fn finish_with_farm_at(edit book: Logbook, column: Int) {
  book.start_over()
  var game = book.game()
  game.play(farm_at(column))
  while game.outcome() == :playing { game.play(:end_turn) }
  book.write(game)
}

test "any game comes back from its save, and its last move can be taken back" (
  moves: [Move],
  voyage: Voyage,
) {
  var book = Logbook { voyage }
  var game = book.game(), earlier = book.game()
  for move in moves {
    if game.refusal(move) is not none { continue }
    earlier = game
    game.play(move)
  }

  book.write(game)
  expect json.decode<Logbook>(json.encode(book)).game() == game
  book.take_back()
  expect book.game() == earlier
}

test "a save from before there were sails opens as it did" {
  saved = `{"voyage":{"charter":"heavy_weather"},"seed":1,"moves":[[{"charter":"heavy_weather"},[`
    + `{"moor":[{"row":1,"column":7},"farm","north"]},`
    + `{"moor":[{"row":1,"column":8},"farm","north"]},`
    + `{"moor":[{"row":1,"column":9},"farm","north"]},`
    + `{"moor":[{"row":1,"column":10},"farm","north"]},`
    + `{"turn_door":{"row":1,"column":8}},{"salvage":{"row":1,"column":10}},"end_turn"]]],`
    + `"best_turns":[["first_harvest",14]],"most_stars":0}`
  book = json.decode<Logbook>(saved)
  game = book.game()
  expect lines_of(game.sky)[1] == "......FfF..." and stocks(game.sky, :food) == [2, 2, 2]
  expect game.coins == 9 and sails(game.sky).is_empty()
  expect json.encode(book) == saved
}

test "a save that breaks a rule is played up to there" {
  var book = Logbook {}
  book.moves[book.voyage] = [farm_at(0), :end_turn, farm_at(5), :end_turn]
  expect book.game().moves == [farm_at(0), :end_turn]
}

test "the best turn is kept through slower wins" {
  var book = Logbook {}
  var bests = List<Int?>()
  for column in [3, 8, 3] {
    finish_with_farm_at(edit book, column)
    bests.push(book.best_turns.get(:first_harvest))
  }

  expect bests == [17, 14, 14]
}

test "running out of time sets no best turn" {
  var book = Logbook {}
  var game = book.game()
  for _ in 0..30 { game.play(:end_turn) }
  book.write(game)
  expect game.outcome() == :out_of_time and book.best_turns.is_empty()
}

// On this planet the sheltered band runs at -3, over a sunlit one at -1 and a clear one at 3.
test "the open sky's best is the most stars in a finished game, on any planet" {
  var book = Logbook {}
  book.find_new_planet(14)
  var game = book.game()
  game.play(:moor(Spot { row: 0, column: 0 }, :home, :south))
  game.play(:moor(Spot { row: 1, column: 0 }, :farm, :north))
  game.play(:moor(Spot { row: 1, column: 2 }, :dock, :north))
  game.play(:moor(Spot { row: 2, column: 2 }, :observatory, :north))
  for _ in 0..39 { game.play(:end_turn) }
  book.write(game)
  expect game.stars > 0 and book.most_stars == 0
  game.play(:end_turn)
  book.write(game)
  book.find_new_planet(15)
  expect book.most_stars == game.stars and book.game().moves.is_empty()
}
