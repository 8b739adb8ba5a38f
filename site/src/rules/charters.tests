import ./game { Game }
import ./notation { facing_of, kind_of }
import ./sky { Spot }

// Each step is the turn, the district, and its row and column. The plans were found by a search
// on a separate implementation of the rules, which also gave the turns on which they win.
fn winning_turn(charter: Charter, plan: [(Int, u8, Int, Int)]) -> Int? {
  var game = Game(charter.setup())
  while game.outcome() == :playing {
    for (turn, letter, row, column) in plan {
      kind = kind_of(letter) else panic("that isn't a district")
      if turn == game.turn {
        game.play(:moor(Spot { row, column }, kind, facing_of(letter)))
      }
    }

    game.play(:end_turn)
  }

  if game.outcome() == :won { game.turn } else { none }
}

fn best_plan(charter: Charter) -> (Int, List<(Int, u8, Int, Int)>) {
  match charter {
    :first_harvest => (14, [(0, 'F', 2, 8)])
    :two_doors => (15, [(0, 'H', 2, 10), (6, 'H', 2, 3), (7, 'd', 2, 1), (11, 'O', 3, 6)])
    :ferry => (16, [(0, 'F', 4, 3), (0, 'D', 3, 6), (6, 'H', 2, 0)])
    :heavy_weather => (
      11,
      [
        (0, 'f', 2, 3), (0, 'f', 1, 1), (0, 'D', 2, 9), (0, 'h', 2, 8), (0, 'H', 2, 7),
        (0, 'f', 1, 5), (4, 'h', 2, 10), (6, 'O', 3, 6), (8, 'o', 3, 1), (10, 'O', 3, 7),
      ],
    )
    :long_throw => (16, [(0, 'F', 2, 11), (3, 'o', 1, 11), (7, 'o', 1, 5)])
    :far_fields =>
      (19, [(0, 'F', 3, 6), (0, 'D', 3, 3), (0, 'F', 3, 5), (6, 'D', 3, 9), (6, 'o', 1, 4)])
    :great_survey => (
      18,
      [
        (0, 'F', 3, 1), (0, 'H', 2, 9), (0, 'F', 3, 10), (0, 'h', 2, 10), (2, 'H', 2, 4),
        (4, 'o', 1, 4), (5, 'd', 1, 8), (7, 'o', 1, 9), (9, 'H', 2, 1), (10, 'd', 1, 7),
      ],
    )
  }
}

test "every charter can be won in time for gold, and none wins itself" {
  for charter in Charter.all {
    (turn, plan) = best_plan(charter)
    expect winning_turn(charter, plan) == turn
    expect charter.medal_for(turn) == :gold
    expect winning_turn(charter, []) is none
  }
}

test "a medal's own turn still earns it" {
  expect [16, 17, 22, 23].map(turn => Charter.two_doors.medal_for(turn))
    == [:gold, :silver, :silver, :bronze]
}

test "every charter leaves some turns for each medal" {
  expect Charter.all.all(charter => 0 < charter.gold < charter.silver < charter.last_turn)
}

fn has_lively_bands(sky: Sky) -> Bool {
  speeds = Set.of(sky.bands.map(band => band.speed))
  speeds.size == row_count and not speeds.has(0) and sky.bands.any(band => band.speed < 0)
}

test "in every charter, each band has a speed of its own, and some run backward" {
  expect Charter.all.all(charter => has_lively_bands(charter.sky()))
}

test "so does every open sky, which has somewhere for each district to work" (seed: Int) {
  sky = open_sky(seed).sky
  expect has_lively_bands(sky)
  expect Climate.all.all(climate => sky.bands.any(band => band.climate == climate))
}
