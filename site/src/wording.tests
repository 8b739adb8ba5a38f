import ./rules/game { Setup }
import ./rules/game_forecast { Future }
import ./rules/sketch { sketch, stock_up }
import ./rules/work { harvest_size, lenses_per_star }

// An observatory that starts with six lenses charts two stars, on the first two of five turns.
fn outlook_with(goal: Int?) -> Text {
  var town = sketch(["", "", "O"])
  stock_up(edit town, 2, 0, :lenses, 6)
  outlook(
    Future(Game(Setup {
      sky: town,
      storm: Storm { row: 0, column: 0 },
      coins: 0,
      goal,
      last_turn: 5,
    })).ending()
  )
}

expect outlook_with(1) == "you finish on turn 1"
expect outlook_with(3) == "time runs out at 2 stars"
expect outlook_with(none) == "you end with 2 stars"

test "the help gives the amounts and the climates that the rules use" {
  expect purpose(:farm).contains("Grows {harvest_size} food")
  expect purpose(:observatory).contains("Turns {lenses_per_star} lenses")
  for kind in Kind.all {
    expect purpose(kind)
      .ends_with(if kind.needs is some(needed) { "a {needed.label} band." } else { "any band." })
  }
}
