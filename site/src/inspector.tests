// What the card says, and reading and choosing the lines of its forecast.
import test_tabs { BrowserTab, becomes_true, css, wait }
import ./player {
  banner, board, click_tile, described_sky, gold_farm, look_later, moor, open_after, open_game,
  passes, point, press_all,
}

with test_tabs

test "pointing at the wrong climate gives a warning" {
  tab = open_game()
  point(tab, 1, 0)
  expect tab.texts(css(".caution")) == ["It's idle in a sheltered band. It needs a sunlit one."]
  point(tab, 2, 0)
  expect tab.count(css(".caution")) == 0
}

// Docks all but fill the fourth band, so a new one in the third would meet them turn after turn.
fn open_above_docks() -> BrowserTab {
  tab = open_after(:charter(:heavy_weather), List.filled_by(11, column => moor(3, column, :dock)))
  tab.resize(1366, 650)
  tab
}

fn is_in_panel(tab: BrowserTab, target: Str) -> Bool {
  (panel, box) = (tab.bounding_box(css(".inspector")), tab.bounding_box(target))
  panel.y <= box.y and box.y + box.height <= panel.y + panel.height
}

test "a forecast that's too long for the side panel can be scrolled from the keyboard" {
  tab = open_above_docks()
  press_all(tab, "3 left left")
  expect tab.is_visible("New dock") and not is_in_panel(tab, css(".events li:last-child"))
  tab.press_in("Start over", "tab")
  tab.press("end")
  expect becomes_true(2s, () => is_in_panel(tab, css(".events li:last-child")))
}

test "either the keys or the mouse alone can read to the end of any forecast" {
  set_time_limit(120s)
  (has_mouse, is_moored) = (each(false, true), each(false, true))
  tab = open_above_docks()
  if has_mouse {
    tab.click("Dock, 2 coins")
    if is_moored { click_tile(tab, 2, 5) } else { point(tab, 2, 5) }
  } else {
    press_all(tab, "3 left left")
    if is_moored { tab.press("enter") }
  }

  last = css(".events li:last-child")
  expect not is_in_panel(tab, last)
  for _ in 0..15 {
    if is_in_panel(tab, last) { break }

    // A mouse that left the board would lose the tile that it's pointing at.
    if has_mouse {
      point(tab, 2, 5)
      tab.scroll_by(board(), 0.0, 200.0)
    } else {
      tab.press("tab")
      if not tab.is_focused("Turn in view") { tab.press("end") }
    }

    wait(500ms)
  }

  expect is_in_panel(tab, last) and tab.is_visible("In band 3, tile 6, doors north and south")
}

test "a picked district's forecast counts from today, and choosing a line views that turn" {
  tab = open_after(:charter(:far_fields), [moor(3, 4, :farm)])
  click_tile(tab, 3, 4)
  lines = tab.texts(css(".events li"))
  tab.click("in 6 Meets a dock, gives 2 food")
  expect banner(tab) == ["Looking ahead to turn 6", "0 of 8 stars, 10 coins"]
  expect described_sky(tab)
    == "Looking ahead to turn 6. Observatory in band 2, tile 4. Home in band 3, tile 1, with 1 lens. Dock in band 3, tile 2. Home in band 3, tile 3, with 1 lens. Farm in band 4, tile 2. The storm covers tiles 9 and 10 of bands 4 and 5. Crossing from band 4, tile 2 to band 3, tile 2: 2 food."
  expect tab.is_visible("In band 4, tile 2, door north") and tab.texts(css(".events li")) == lines
  expect tab.texts(css(".events [aria-current=true] b")) == ["in 6"]

  // Escape lets go of the district first.
  tab.press("escape")
  expect banner(tab).size == 2 and tab.is_visible("Moor a farm")
}

test "a line that's chosen by the keys keeps its district and the focus, later in a game too" {
  tab = open_after(:charter(:far_fields), [moor(3, 4, :farm)] + passes(2))
  look_later(tab, 1)
  press_all(tab, "left down left left")
  line = "in 4 Meets a dock, gives 2 food"
  tab.press_in(line, "enter")
  expect banner(tab)[0] == "Looking ahead to turn 6" and tab.is_focused(line)
  expect tab.is_visible("In band 4, tile 2, door north")
    and tab.is_visible("Counted from today, turn 2.")
}

test "a double click on a line doesn't land on a button that makes a move" {
  tab = open_after(:charter(:first_harvest), [gold_farm])
  tab.resize(1600, 1000)
  click_tile(tab, 2, 8)
  line = tab.bounding_box(css(".events li:first-child"))
  tab.click("in 5 Meets a home, gives 6 food")
  for button in tab.bounding_boxes(css(".inspector .row button")) {
    expect not button.overlaps(line)
  }

  expect tab.count(css(".inspector .row button")) == 3
}
