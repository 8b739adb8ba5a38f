import ./game { Setup }
import ./sketch { sketch }
import ./storm { Storm }

// The bands run at 1, -1, 2, -3 and 3.
fn game_on(lines: [Str], storm_row: Int = 3, last_turn: Size = 30) -> Game {
  Game(Setup {
    sky: sketch(lines),
    storm: Storm { row: storm_row, column: 4 },
    coins: 0,
    goal: none,
    last_turn,
  })
}

fn events_at(game: Game, row: Int, column: Int) -> List<Event> {
  events_for(game, game.sky.at(Spot { row, column })?.id else panic("there's no district there"))
}

test "a farm meets a home every six turns, with what it has grown by then" {
  events = events_at(game_on(["f", "....H"]), 0, 0)
  expect events.map(event => event.in_turns) == [2, 8]
  expect events[0].happening is :meets(first) and first.gives == [Load { good: :food, crates: 2 }]
  expect events[1].happening is :meets(second) and second.gives == [Load { good: :food, crates: 6 }]
}

test "a neighbor on the same raft isn't news, and nor is one that never lines up" {
  expect events_at(game_on(["fD", "...H"]), 0, 0).is_empty()
}

test "the storm's throws are foreseen, there and back" {
  events = events_at(game_on(["..D"], storm_row: 0), 0, 2)
  expect events == [Event { in_turns: 2, happening: :thrown(:south, :sheltered) }]
  back = events_at(game_on(["", "......D"], storm_row: 0), 1, 6)
  expect back == [
    Event { in_turns: 1, happening: :thrown(:north, :sunlit) },
    Event { in_turns: 12, happening: :thrown(:south, :sheltered) },
  ]
}

test "nothing is foreseen after the last turn" {
  expect events_at(game_on(["f", "....H"], last_turn: 7), 0, 0).size == 1
}
