// Starting over and leaving a planet ask first.
import test_tabs { css, role, wait }
import ./player {
  choose_voyage, click_here, click_tile, figures, moor, open_after, open_game, pass_turns, passes,
}

with test_tabs

test "starting over asks first" {
  tab = open_game()
  pass_turns(tab, 1)
  tab.click("Start over")
  tab.press("escape")
  expect figures(tab)[2] == "1 / 30"
  tab.click("Start over")
  tab.click("Clear my moves")
  expect figures(tab)[2] == "0 / 30"
}

test "starting over spares a move that another tab made while it was asking" {
  (first, second) = (open_game(), open_game())
  pass_turns(first, 1)
  first.click("Start over")
  pass_turns(second, 1)
  first.click("Clear my moves")
  expect figures(first)[2] == "2 / 30"
}

test "leaving a planet that has a town on it asks first" {
  tab = open_game()
  choose_voyage(tab, "Open Sky")
  click_tile(tab, 0, 0)
  tab.click("New planet")
  tab.press("escape")
  expect figures(tab) == ["0", "20", "0 / 40"] and tab.texts(css(".brief hgroup p")) == ["Planet 1"]
  tab.click("New planet")
  tab.click("Leave it")
  expect figures(tab) == ["0", "24", "0 / 40"] and tab.texts(css(".brief hgroup p")) != ["Planet 1"]
}

test "a finished planet is left once the player agrees, and an untouched one at once" {
  tab = open_after(:open_sky, [moor(0, 0, :farm)] + passes(39))
  pass_turns(tab, 1)
  wait(2s)
  tab.click("Another planet")
  tab.press("escape")
  expect figures(tab)[2] == "40 / 40"
  tab.click("Another planet")
  tab.click("Leave it")
  expect figures(tab) == ["0", "24", "0 / 40"]
  second = tab.texts(css(".brief hgroup p"))
  tab.click("New planet")
  expect tab.texts(css(".brief hgroup p")) != second
}

test "pressing Enter on past the last turn doesn't wipe the game" {
  tab = open_after(:open_sky, [moor(0, 0, :farm)] + passes(39))
  tab.focus("Next turn")
  for _ in 0..8 {
    tab.press("enter")
    wait(500ms)
    expect figures(tab) == ["0", "20", "40 / 40"]
  }
}

test "nor does clicking on where Next turn was" {
  tab = open_after(:open_sky, [moor(0, 0, :farm)] + passes(39))
  tab.hover("Next turn")
  for _ in 0..8 {
    click_here(tab)
    wait(500ms)
    expect figures(tab) == ["0", "20", "40 / 40"]
  }
}

test "the result doesn't open on top of a question" {
  tab = open_after(:open_sky, [moor(0, 0, :farm)] + passes(39))
  pass_turns(tab, 1)
  tab.click("Start over")
  wait(3s)
  expect not tab.is_visible(role(:dialog, "Result"))
  tab.click("Clear my moves")
  expect figures(tab) == ["0", "24", "0 / 40"]
}
