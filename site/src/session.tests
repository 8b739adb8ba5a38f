import test_tabs { css, wait }
import ./player {
  choose_voyage, click_tile, described_sky, figures, gold_farm, load, open_after, open_game,
  pass_turns, passes, saved_book,
}

with test_tabs

test "a reload keeps the game, and Undo still goes all the way back" {
  tab = open_game()
  start = described_sky(tab)
  click_tile(tab, 2, 3)
  pass_turns(tab, 2)
  middle = described_sky(tab)
  tab.reload()
  expect described_sky(tab) == middle and figures(tab) == ["0 / 4", "2", "2 / 30"]
  for _ in 0..3 { tab.click("Undo") }
  expect described_sky(tab) == start and figures(tab) == ["0 / 4", "4", "0 / 30"]
  expect tab.is_disabled("Undo")
}

test "Run passes turns until it's paused" {
  tab = open_game()
  tab.click("Run")
  wait(2200ms)
  tab.click("Pause")
  wait(3s)
  expect figures(tab)[2] == "3 / 30"
}

test "Undo in the middle of a running turn stops the run" {
  tab = open_game()
  tab.click("Run")
  wait(300ms)
  tab.click("Undo")
  wait(3s)
  expect figures(tab)[2] == "0 / 30" and tab.is_visible("Run")
}

test "starting over asks first" {
  tab = open_game()
  pass_turns(tab, 1)
  tab.click("Start over")
  tab.press("escape")
  expect figures(tab)[2] == "1 / 30"
  tab.click("Start over")
  tab.click("Clear my moves")
  expect figures(tab)[2] == "0 / 30"
}

test "two tabs play the same game, and neither loses the other's moves" {
  (first, second) = (open_game(), open_game())
  click_tile(first, 2, 3)
  first.click("Run")
  wait(300ms)
  pass_turns(second, 1)
  wait(3s)
  expect figures(first) == ["0 / 4", "2", "2 / 30"] and figures(second) == figures(first)
}

test "a save that can't be read gives a new game" {
  tab = open_game()
  pass_turns(tab, 1)
  tab.store(:local, "sliding-clouds", `{"voyage": 7`)
  tab.reload()
  expect figures(tab) == ["0 / 4", "4", "0 / 30"]
}

test "the player is told of a save that can't be read, and playing on doesn't erase it" {
  tab = open_game()
  expect tab.count(css(".unreadable")) == 0
  damaged = `{"best_turns": [["ferry", 16]], "voyage": {"charter": "no_such_charter"}}`
  tab.store(:local, "sliding-clouds", damaged)
  tab.reload()
  expect tab.texts(css(".unreadable"))
    == ["Your saved games and medals couldn't be read, so this is a fresh start."]
  pass_turns(tab, 1)
  expect tab.count(css(".unreadable")) == 0
  expect tab.stored(:local, "sliding-clouds.unread") == damaged
}

test "the game goes on when nothing can be saved" {
  tab = open_game()
  tab.set_storage_full(true)
  click_tile(tab, 2, 3)
  pass_turns(tab, 2)
  expect figures(tab) == ["0 / 4", "2", "2 / 30"]
}

test "a save that's stale or damaged isn't mistaken for another tab's move" {
  tab = open_game()
  tab.store(:local, "sliding-clouds", `{"voyage": 7`)
  pass_turns(tab, 1)
  tab.set_storage_full(true)
  pass_turns(tab, 3)
  tab.click("Undo")
  tab.set_storage_full(false)
  pass_turns(tab, 1)
  tab.reload()
  expect figures(tab)[2] == "4 / 30"
}

test "opening the help pauses a run" {
  tab = open_game()
  tab.click("Run")
  wait(300ms)
  tab.click("How to play")
  wait(3s)
  expect figures(tab)[2] == "1 / 30"
}

test "starting over spares a move that another tab made while it was asking" {
  (first, second) = (open_game(), open_game())
  pass_turns(first, 1)
  first.click("Start over")
  pass_turns(second, 1)
  first.click("Clear my moves")
  expect figures(first)[2] == "2 / 30"
}

test "nothing panics, whatever is clicked" {
  set_time_limit(120s)
  open_game().run_random_steps(40)
}

test "a tab that hasn't yet heard of another's move doesn't undo or overwrite it" {
  tab = open_game()
  pass_turns(tab, 1)
  var newer = saved_book(tab)
  for step in ["Next turn", "Undo"] {
    newer.moves.get_or_insert(newer.voyage, []).extend([:end_turn, :end_turn])
    load(tab, newer, is_heard: false)
    tab.click(step)
    expect saved_book(tab) == newer
    expect figures(tab)[2] == "{newer.game().turn} / 30"
  }
}

test "a win isn't credited to a charter that another tab has just chosen" {
  tab = open_after(:charter(:first_harvest), [gold_farm] + passes(13))
  expect figures(tab)[2] == "13 / 30"
  var newer = saved_book(tab)
  newer.voyage = :charter(:great_survey)
  newer.moves[newer.voyage] = [:end_turn]
  load(tab, newer, is_heard: false)
  pass_turns(tab, 1)
  expect saved_book(tab) == newer
  expect figures(tab) == ["0 / 12", "24", "1 / 45"]
}

test "nor does mooring, starting over or leaving a planet lose a move that wasn't heard of" {
  tab = open_game()
  choose_voyage(tab, "Open Sky")
  var newer = saved_book(tab)
  for attempt_number in 0..3 {
    newer.moves.get_or_insert(:open_sky, []).push(:end_turn)
    load(tab, newer, is_heard: false)
    match attempt_number {
      0 => click_tile(tab, 0, 0)
      1 => for step in ["Start over", "Clear my moves"] { tab.click(step) }
      else => for step in ["New planet", "Leave it"] { tab.click(step) }
    }

    expect saved_book(tab) == newer
    expect figures(tab) == ["0", "24", "{newer.game().turn} / 40"]
  }
}
