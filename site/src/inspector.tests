import test_tabs { BrowserTab, becomes_true, css, wait }
import ./player { board, click_tile, load, open_game, point }
import ./rules/game { Move }
import ./rules/logbook { Logbook }
import ./rules/sky { Spot }

with test_tabs

// Docks all but fill the fourth band, so a new one in the third would meet them turn after turn.
fn open_above_docks() -> BrowserTab {
  tab = open_game()
  tab.resize(1366, 650)
  var book = Logbook { voyage: :charter(:heavy_weather) }
  book.moves[book.voyage] =
    List.filled_by(11, column => Move.moor(Spot { row: 3, column }, :dock, :north))
  load(tab, book)
  tab
}

fn is_in_panel(tab: BrowserTab, target: Str) -> Bool {
  (panel, box) = (tab.bounding_box(css(".inspector")), tab.bounding_box(target))
  panel.y <= box.y and box.y + box.height <= panel.y + panel.height
}

test "a forecast that's too long for the side panel can be scrolled from the keyboard" {
  tab = open_above_docks()
  for key in ["3", "left", "left"] { tab.press(key) }
  expect tab.is_visible("New dock") and not is_in_panel(tab, css(".events li:last-child"))
  tab.press_in("Start over", "tab")
  tab.press("end")
  expect becomes_true(2s, () => is_in_panel(tab, css(".events li:last-child")))
}

test "either the keys or the mouse alone can read to the end of any forecast" {
  set_time_limit(120s)
  (has_mouse, is_moored) = (each(false, true), each(false, true))
  tab = open_above_docks()
  if has_mouse {
    tab.click("Dock, 2 coins")
    if is_moored { click_tile(tab, 2, 5) } else { point(tab, 2, 5) }
  } else {
    for key in ["3", "left", "left"] { tab.press(key) }
    if is_moored { tab.press("enter") }
  }

  last = css(".events li:last-child")
  expect not is_in_panel(tab, last)
  for _ in 0..15 {
    if is_in_panel(tab, last) { break }

    // A mouse that left the board would lose the tile that it's pointing at.
    if has_mouse {
      point(tab, 2, 5)
      tab.scroll_by(board(), 0.0, 200.0)
    } else {
      tab.press("tab")
      if not tab.is_focused("Turn in view") { tab.press("end") }
    }

    wait(500ms)
  }

  expect is_in_panel(tab, last) and tab.is_visible("In band 3, tile 6, doors north and south")
}
