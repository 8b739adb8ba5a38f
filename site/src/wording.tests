import ./rules/forecast { played_out }
import ./rules/game { Setup }
import ./rules/sketch { sketch, stock_up }

// An observatory that starts with six lenses charts two stars, on the first two of five turns.
fn outlook_with(goal: Int?) -> Text {
  var town = sketch(["", "", "O"])
  stock_up(edit town, 2, 0, :lenses, 6)
  outlook(played_out(Game(Setup {
    sky: town,
    storm: Storm { row: 0, column: 0 },
    coins: 0,
    goal,
    last_turn: 5,
  })))
}

expect outlook_with(1) == "you finish on turn 1"
expect outlook_with(3) == "time runs out at 2 stars"
expect outlook_with(none) == "you end with 2 stars"
