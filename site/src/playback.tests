// Run, and what stops it.
import test_tabs { wait }
import ./player { figures, open_game }

with test_tabs

test "Run passes turns until it's paused" {
  tab = open_game()
  tab.click("Run")
  wait(2200ms)
  tab.click("Pause")
  wait(3s)
  expect figures(tab)[2] == "3 / 30"
}

test "Undo in the middle of a running turn stops the run" {
  tab = open_game()
  tab.click("Run")
  wait(300ms)
  tab.click("Undo")
  wait(3s)
  expect figures(tab)[2] == "0 / 30" and tab.is_visible("Run")
}

test "opening the help pauses a run" {
  tab = open_game()
  tab.click("Run")
  wait(300ms)
  tab.click("How to play")
  wait(3s)
  expect figures(tab)[2] == "1 / 30"
}
