import ./rules/game { Game, Setup }
import ./rules/sketch { sketch, stock_up }
import ./rules/storm { Storm }

fn pitches(lines: [Str], food: Int) -> List<Int> {
  var sky = sketch(lines)
  stock_up(edit sky, 0, 0, :food, food)
  var game =
    Game(Setup { sky, storm: Storm { row: 3, column: 3 }, coins: 0, goal: none, last_turn: 9 })
  tune_of(game.end_turn()).map(note => note.pitch)
}

test "a turn in which nothing crosses is silent" { expect pitches(["f"], 3).is_empty() }

test "a throw is heard, and then a note for each wave of crates" {
  expect pitches(["f", "..H", "", ".......D"], 3) == [-17, 0, 2, 4]
}
