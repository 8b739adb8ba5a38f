// A click moors where the card and the outlook say.
import test_tabs { BrowserTab, css, wait }
import ./player { board, card, choose_voyage, click_here, described_sky, figures, open_game, point }

with test_tabs

fn outlook(tab: BrowserTab) -> Text { tab.texts(css(".outlook"))[0] }

fn turn_wheel(tab: BrowserTab, pixels: F64) {
  tab.scroll_by(board(), 0.0, pixels)
  wait(500ms)
}

test "when the wheel scrolls the page, the aim moves to the tile that comes under the mouse" {
  tab = open_game()
  tab.resize(1280, 551)
  choose_voyage(tab, "Two Doors")
  tab.press("2")
  point(tab, 2, 10)
  turn_wheel(tab, 100.0)
  expect card(tab)[..2] == ["New home", "In band 4, tile 11, door north"]
  expect card(tab).has("It's idle in a clear band. It needs a sheltered one.")
  click_here(tab)
  expect described_sky(tab).contains("Home in band 4, tile 11.")
}

test "on a scaled display, a click at a tile's very edge moors on the tile that the card names" {
  tab = open_game()
  tab.resize(1440, 813, pixel_ratio: 2.0)
  box = tab.bounding_box(board())
  tab.point_at(board(), 683.5 - box.x, 415.0 - box.y)
  expect card(tab)[..2] == ["New farm", "In band 3, tile 9, door north"]
  click_here(tab)
  expect described_sky(tab).contains("Farm in band 3, tile 9.")
  expect outlook(tab) == "As things stand, you finish on turn 14."
}

test "once the arrow keys have moved the aim, a click only brings it back, and a second moors" {
  tab = open_game()
  tab.resize(1440, 813, pixel_ratio: 2.0)
  point(tab, 2, 8)
  tab.press("left")
  expect card(tab)[..2] == ["New farm", "In band 3, tile 8, door north"]
  click_here(tab)
  expect card(tab)[..2] == ["New farm", "In band 3, tile 9, door north"] and figures(tab)[1] == "4"
  click_here(tab)
  expect described_sky(tab).contains("Farm in band 3, tile 9.") and figures(tab)[1] == "0"
}
