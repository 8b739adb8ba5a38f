// Refused moves, and Undo.
import test_tabs { css }
import ./player { click_tile, described_sky, figures, open_game, pass_turns }

with test_tabs

test "a move that's refused says why, and costs nothing" {
  tab = open_game()
  click_tile(tab, 4, 0)
  expect tab.has_text(css(".toasts"), "That band is out of reach.")
  tab.click("Home, 5 coins")
  click_tile(tab, 1, 0)
  expect tab.has_text(css(".toasts"), "You don't have enough coins.")
  expect figures(tab)[1] == "4"
}

test "a reload keeps the game, and Undo still goes all the way back" {
  tab = open_game()
  start = described_sky(tab)
  click_tile(tab, 2, 3)
  pass_turns(tab, 2)
  middle = described_sky(tab)
  tab.reload()
  expect described_sky(tab) == middle and figures(tab) == ["0 / 4", "2", "2 / 30"]
  for _ in 0..3 { tab.click("Undo") }
  expect described_sky(tab) == start and figures(tab) == ["0 / 4", "4", "0 / 30"]
  expect tab.is_disabled("Undo")
}
