// Looking at a later turn, and coming back from it.
import test_tabs { BrowserTab, css, role, wait }
import ./player {
  banner, board, book_after, choose_voyage, color_of_tile, described_sky, figures, gold_farm, load,
  look_later, moor, open_after, open_game, outlook, pass_turns, passes, point,
}

with test_tabs

fn turn_shown(tab: BrowserTab) -> Text { banner(tab).first() else "today" }

test "the keys look ahead and back, and today stays as it is" {
  tab = open_game()
  today = described_sky(tab)
  look_later(tab, 5)
  expect described_sky(tab)
    == "Looking ahead to turn 5. Observatory in band 1, tile 3. Home in band 2, tile 2. Dock in band 2, tile 3. Home in band 2, tile 4. Dock in band 4, tile 7. The storm covers tiles 6 and 7 of bands 4 and 5."
  expect banner(tab) == ["Looking ahead to turn 5", "0 of 4 stars, 4 coins"]
  expect tab.texts(css(".figures dt")) == ["Stars now", "Coins now", "Turn now"]
  expect figures(tab) == ["0 / 4", "4", "0 / 30"] and tab.is_disabled("Undo")
  expect outlook(tab) == "As things stand, no stars get charted: no food is grown."
  expect tab.stored(:local, "sliding-clouds") is none
  for _ in 0..6 { tab.press("[") }
  expect described_sky(tab) == today and banner(tab).is_empty()
  look_later(tab, 1)
  expect turn_shown(tab) == "Looking ahead to turn 1"
}

test "they stop at the last turn" {
  tab = open_after(:open_sky, passes(38))
  look_later(tab, 4)
  expect banner(tab)
    == ["Looking ahead to turn 40", "0 stars, 24 coins", "Time runs out on this turn"]
  tab.press("[")
  expect banner(tab) == ["Looking ahead to turn 39", "0 stars, 24 coins"]
}

test "looking at the last turn's playback doesn't lose the result" {
  tab = open_after(:charter(:first_harvest), passes(29))
  pass_turns(tab, 1)
  look_later(tab, 1)
  wait(2s)
  expect banner(tab).is_empty() and tab.is_visible(role(:dialog, "Result"))
}

test "a turn after the win shows the winning turn, and earns nothing" {
  tab = open_after(:charter(:first_harvest), [gold_farm])
  saved = tab.stored(:local, "sliding-clouds")
  look_later(tab, 14)
  expect banner(tab) == ["Looking ahead to turn 14", "4 of 4 stars, 17 coins", "Won on this turn"]
  won = described_sky(tab)
  look_later(tab, 6)
  wait(3s)
  expect banner(tab)
    == ["Looking ahead to turn 14", "4 of 4 stars, 17 coins", "Won, so turn 20 never comes"]
  expect described_sky(tab) == won and figures(tab) == ["0 / 4", "0", "0 / 30"]
  expect not tab.is_visible(role(:dialog, "Result"))
  tab.click("Charters")
  expect tab.count(css(".charters .medal")) == 0 and tab.stored(:local, "sliding-clouds") == saved
  tab.reload()
  expect banner(tab).is_empty() and figures(tab) == ["0 / 4", "0", "0 / 30"]
  expect described_sky(tab).contains("Farm in band 3, tile 9.")
}

// The storm drifts east, from tiles 3 and 4 to tiles 9 and 10.
test "the picture has the later turn's storm and doors" {
  tab = open_after(:charter(:far_fields), [moor(3, 4, :farm)])
  look_later(tab, 6)
  wait(1s)
  expect [8, 9].all(column => color_of_tile(tab, 3, column, down: 30.0).r > 150)
  expect color_of_tile(tab, 3, 3, down: 30.0).r < 130
  expect color_of_tile(tab, 2, 0, down: -44.0).g > 210
    and color_of_tile(tab, 2, 0, down: -44.0).r < 140
}

test "Back to now returns, and so does Escape once nothing is aimed at" {
  tab = open_game()
  look_later(tab, 3)
  tab.click("Back to now")
  expect turn_shown(tab) == "today" and tab.is_focused(board())
  look_later(tab, 3)
  point(tab, 2, 3)
  tab.press("escape")
  expect turn_shown(tab) == "Looking ahead to turn 3" and tab.is_visible("Moor a farm")
  tab.press("escape")
  expect turn_shown(tab) == "today"
}

test "Next turn and Run play from today, and looking ahead pauses a run" {
  tab = open_game()
  look_later(tab, 5)
  pass_turns(tab, 1)
  expect turn_shown(tab) == "today" and figures(tab)[2] == "1 / 30"
  look_later(tab, 5)
  tab.click("Run")
  expect turn_shown(tab) == "today"
  wait(300ms)
  tab.press("[")
  expect tab.is_visible("Pause")
  look_later(tab, 1)
  wait(3s)
  expect turn_shown(tab) == "Looking ahead to turn 3" and figures(tab)[2] == "2 / 30"
  expect tab.is_visible("Run")
}

test "Undo keeps the chosen turn, and so does a change of heart about starting over" {
  tab = open_game()
  pass_turns(tab, 3)
  tab.click("Undo")
  expect turn_shown(tab) == "today"
  look_later(tab, 2)
  tab.click("Undo")
  expect turn_shown(tab) == "Looking ahead to turn 4" and figures(tab)[2] == "1 / 30"
  tab.click("Start over")
  tab.press("escape")
  expect turn_shown(tab) == "Looking ahead to turn 4"
  tab.click("Start over")
  tab.click("Clear my moves")
  expect turn_shown(tab) == "today"
}

test "changing games returns to today, even from a turn that the next game hasn't got" {
  set_time_limit(120s)
  tab = open_game()
  choose_voyage(tab, "Open Sky")
  look_later(tab, 2)
  tab.click("New planet")
  expect turn_shown(tab) == "today"
  look_later(tab, 35)
  choose_voyage(tab, "First Harvest")
  expect turn_shown(tab) == "today" and figures(tab)[2] == "0 / 30"
}

test "another tab's save returns to today, but its looking doesn't" {
  (first, second) = (open_game(), open_game())
  look_later(first, 5)
  look_later(second, 2)
  expect turn_shown(first) == "Looking ahead to turn 5"
  pass_turns(second, 1)
  expect turn_shown(first) == "today" and figures(first)[2] == "1 / 30"
}

test "so does a save that has gone past the chosen turn, whether or not it was heard of" {
  is_heard = each(true, false)
  tab = open_game()
  pass_turns(tab, 1)
  look_later(tab, 2)
  load(tab, book_after(:charter(:first_harvest), passes(9)), is_heard: is_heard)
  if not is_heard { tab.click("Undo") }
  expect turn_shown(tab) == "today" and figures(tab)[2] == "9 / 30"
}

test "nothing panics, whatever is clicked from a later turn" {
  set_time_limit(120s)
  tab = open_after(:charter(:far_fields), [moor(3, 4, :farm)])
  for _ in 0..8 {
    look_later(tab, 3)
    tab.run_random_steps(5)
  }
}
