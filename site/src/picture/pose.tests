import ../rules/game { Game, Setup }
import ../rules/sketch { busy_game, sketch, stock_up }

// In one turn the farm slides over the home and feeds it, and the storm throws the dock south.
fn busy_turn() -> (Report, Game) {
  var sky = sketch(["f", "..H", "", ".......D"])
  stock_up(edit sky, 0, 0, :food, 3)
  var game = Game(Setup {
    sky,
    storm: Storm { row: 3, column: 3, drift: 1 },
    coins: 0,
    goal: none,
    last_turn: 9,
  })

  report = game.end_turn()
  (report, game)
}

fn pose_at(seconds: F64) -> Pose {
  (report, game) = busy_turn()
  during(report, game.sky, game.turn, seconds)
}

fn places(pose: Pose) -> List<(F64, F64)> { pose.pieces.map(piece => (piece.row, piece.column)) }

test "halfway through the slide, everything has gone half its way" {
  pose = pose_at(0.3)
  expect places(pose) == [(0.0, 0.5), (1.0, 1.5), (3.0, 5.5)]
  expect (pose.turns, pose.storm_column) == (0.5, 3.5)
}

test "then the storm moves only what it has caught" {
  pose = pose_at(0.9)
  expect places(pose)[..2] == [(0.0, 1.0), (1.0, 1.0)]
  expect 3.4 < pose.pieces[2].row < 3.7
}

test "then the stores change as each crate lands" {
  pose = pose_at(1.15 + 0.35)
  expect pose.pieces.map(piece => piece.district.food) == [2, 1, 0]
  expect pose.parcels.size == 2
}

test "it ends as the game now stands" {
  (report, game) = busy_turn()
  expect pose_at(stage_ends(report).work) == at_rest(game.sky, game.storm, 1)
}

// A store that went below zero or over its limit would panic.
test "a busy turn is played back with every district on show, and every crate until the work" (
  seed: Int,
) {
  (game, report) = busy_game(seed).next_turn()
  ends = stage_ends(report)
  first = at_rest(report.before, report.storm, 0).pieces.map(piece => piece.district)
  for step in 0..40 {
    seconds = ends.work * F64(step) / 40.0
    shown = during(report, game.sky, game.turn, seconds).pieces.map(piece => piece.district)
    expect shown.map(it => it.id).sorted() == first.map(it => it.id).sorted()
    if seconds >= ends.trade { continue }
    for good in Good.all {
      expect shown.sum(it => it.stock(good)) == first.sum(it => it.stock(good))
    }
  }

  // Once the last crate has landed, the stores are the ones that the districts go to work with.
  expect trading(report, 1, ends.trade - ends.storm + 0.001)
    == at_rest(report.traded, report.storm, 1)
}
