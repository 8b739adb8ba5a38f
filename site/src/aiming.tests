// Where the aim is, and when a click or a tap moors there.
import random
import test_tabs { BrowserTab, css, wait }
import ./picture/layout { Point, spot_at }
import ./player {
  board, book_after, card, choose_voyage, click_here, click_tile, described_sky, figures, load,
  look_later, moor, open_after, open_game, outlook, pixel_of, point, press_all, saved_book,
  scale_of, tap_tile,
}
import ./rules/game { Move }
import ./rules/game_forecast { Future }
import ./rules/sky { Spot, all_spots }
import ./wording

with test_tabs

test "a click moors a district, and a second click doesn't pay twice" {
  tab = open_game()
  tab.click("Dock, 2 coins")
  click_tile(tab, 2, 3)
  click_tile(tab, 2, 3)
  expect figures(tab)[1] == "2"
  expect described_sky(tab).contains("Dock in band 3, tile 4.")
}

test "a finger aims with one tap, and moors with another on the same tile" {
  tab = open_game(has_touch_screen: true)
  tap_tile(tab, 2, 3)
  tap_tile(tab, 2, 4)
  expect figures(tab)[1] == "4" and tab.is_visible("New farm")
  tap_tile(tab, 2, 4)
  expect figures(tab)[1] == "0" and described_sky(tab).contains("Farm in band 3, tile 5.")
}

test "or with the side panel's button, for the price that it names" {
  tab = open_game(has_touch_screen: true)
  tab.tap("Dock, 2 coins")
  tap_tile(tab, 2, 3)
  tab.tap("Moor it here for 2 coins")
  expect figures(tab)[1] == "2" and described_sky(tab).contains("Dock in band 3, tile 4.")
}

test "the aim wraps round the planet, and stops at the pole" {
  tab = open_game()
  press_all(tab, "3 up up up up right right right right right right")
  expect tab.is_visible("New dock") and tab.is_visible("In band 1, tile 1, doors north and south")
  tab.press("escape")
  expect tab.is_visible("Moor a dock")
}

fn turn_wheel(tab: BrowserTab, pixels: F64) {
  tab.scroll_by(board(), 0.0, pixels)
  wait(500ms)
}

test "when the wheel scrolls the page, the aim moves to the tile that comes under the mouse" {
  tab = open_game()
  tab.resize(1280, 551)
  choose_voyage(tab, "Two Doors")
  tab.press("2")
  point(tab, 2, 10)
  turn_wheel(tab, 100.0)
  expect card(tab)[..2] == ["New home", "In band 4, tile 11, door north"]
  expect card(tab).has("It's idle in a clear band. It needs a sheltered one.")
  click_here(tab)
  expect described_sky(tab).contains("Home in band 4, tile 11.")
}

test "on a scaled display, a click at a tile's very edge moors on the tile that the card names" {
  tab = open_game()
  tab.resize(1440, 813, pixel_ratio: 2.0)
  box = tab.bounding_box(board())
  tab.point_at(board(), 683.5 - box.x, 415.0 - box.y)
  expect card(tab)[..2] == ["New farm", "In band 3, tile 9, door north"]
  click_here(tab)
  expect described_sky(tab).contains("Farm in band 3, tile 9.")
  expect outlook(tab) == "As things stand, you finish on turn 14."
}

test "once the arrow keys have moved the aim, a click only brings it back, and a second moors" {
  tab = open_game()
  tab.resize(1440, 813, pixel_ratio: 2.0)
  point(tab, 2, 8)
  tab.press("left")
  expect card(tab)[..2] == ["New farm", "In band 3, tile 8, door north"]
  click_here(tab)
  expect card(tab)[..2] == ["New farm", "In band 3, tile 9, door north"] and figures(tab)[1] == "4"
  click_here(tab)
  expect described_sky(tab).contains("Farm in band 3, tile 9.") and figures(tab)[1] == "0"
}

// What may come between pointing and clicking.
type Upset = nothing | wheel | page_down | arrow | arrow_and_wheel | resize

// The wheel scrolls a long forecast to its end first.
fn scroll_page(tab: BrowserTab, pixels: F64) {
  was = tab.bounding_box(board())
  for _ in 0..8 {
    if tab.bounding_box(board()) == was { turn_wheel(tab, pixels) }
  }

  expect tab.bounding_box(board()) != was
}

// The tile in view that's under a point of the window.
fn tile_under(tab: BrowserTab, mouse: Point) -> Spot? {
  box = tab.bounding_box(board())
  scale = scale_of(tab)
  spot_at(Point { x: (mouse.x - box.x) / scale, y: (mouse.y - box.y) / scale })
}

// Today's tile, if the card describes a new farm.
fn promised_tile(tab: BrowserTab) -> Spot? {
  lines = card(tab)
  if lines[0] != "New farm" { return none }
  today = lines.first_where(it => it.starts_with("Today's tile")) else lines[1]
  all_spots().first_where(
    spot => today.contains("{wording.place(spot)}.") or today.contains("{wording.place(spot)},")
  )
}

// The mouse is always within a pixel of a tile's edge, on one side or the other.
test "whatever comes between pointing and clicking, a click moors what the card says or nothing" {
  set_time_limit(180s)
  (turn, pixel_ratio) = each((0, 2.0), (5, 1.25))
  tab = open_game()
  tab.resize(1281, 551, pixel_ratio: pixel_ratio)
  book = book_after(:open_sky, [])
  load(tab, book)
  look_later(tab, turn)
  future = Future(book.game())
  var rng = random.new(turn)
  for round in 0..3 * Upset.all.size {
    upset = Upset.all[round % Upset.all.size]
    tab.resize(1281, 551, pixel_ratio: pixel_ratio)
    if tab.bounding_box(css(".game")).y < 0.0 { scroll_page(tab, -500.0) }
    (edge, y) = pixel_of(tab, rng.below(5), 1 + rng.below(10), right: 40.0)
    x = edge + (if rng.chance(0.5) { 0.1 } else { -0.1 })
    box = tab.bounding_box(board())
    tab.point_at(board(), x, y)
    if upset is :arrow | :arrow_and_wheel {
      tab.press(if rng.chance(0.5) { "left" } else { "right" })
    }

    match upset {
      :wheel | :arrow_and_wheel => scroll_page(tab, 100.0)
      :page_down => tab.press("pagedown")
      :resize => tab.resize(1181, 551, pixel_ratio: pixel_ratio)
      :nothing | :arrow => {}
    }

    pointed = Point { x: box.x + x, y: box.y + y }
    berth = tile_under(tab, pointed).map(spot => future.berth(turn, spot))
    if upset is not :arrow | :resize { expect promised_tile(tab) == berth }
    spot = berth else continue
    if promised_tile(tab) != spot {
      click_here(tab)
      expect figures(tab)[1] == "24" and promised_tile(tab) == spot
    }

    foretold = outlook(tab).replace("With this farm", "As things stand")
    click_here(tab)
    expect saved_book(tab).game().moves == [Move.moor(spot, :farm, :north)]
    expect outlook(tab) == foretold
    tab.press("z")
  }
}

test "the aim goes when the board is scrolled from under the mouse, and comes back with it" {
  tab = open_game()
  tab.resize(1280, 551)
  point(tab, 4, 1)
  expect card(tab)[0] == "Open cloud"
  scroll_page(tab, 100.0)
  expect card(tab)[0] == "Moor a farm"
  tab.press("home")
  wait(500ms)
  expect card(tab)[..2] == ["Open cloud", "In band 5, tile 2"]
}

test "an aim that the keys have outlasts a scroll by Tab, with the mouse left on the board" {
  tab = open_game()
  tab.resize(1280, 440)
  point(tab, 1, 1)
  tab.press("left")
  was = tab.bounding_box(board())
  press_all(tab, "tab tab")
  wait(500ms)
  expect tab.bounding_box(board()) != was
  expect card(tab)[..2] == ["New farm", "In band 2, tile 1, door north"]
}

test "in a later turn's view, a double click brings the aim from the keys and moors once" {
  tab = open_game()
  choose_voyage(tab, "Heavy Weather")
  look_later(tab, 1)
  point(tab, 3, 1)
  tab.press("left")
  tab.double_click(board())
  expect figures(tab)[1] == "20" and described_sky(tab).contains("Farm in band 4, tile 2.")
}

test "a tap that follows a right click goes by where the finger is" {
  tab = open_game()
  point(tab, 2, 8)
  tab.right_click(board())
  tap_tile(tab, 2, 3)
  expect card(tab)[..2] == ["New farm", "In band 3, tile 4, door south"] and figures(tab)[1] == "4"
}

test "once the keys have picked a district, a click on an empty tile only brings the aim there" {
  tab = open_after(:charter(:heavy_weather), [moor(1, 1, :farm), moor(1, 2, :home)])
  point(tab, 1, 3)
  press_all(tab, "left enter")
  if each(false, true) { tab.scroll_by(board(), 0.0, -100.0) }
  click_here(tab)
  expect card(tab)[..2] == ["New farm", "In band 2, tile 4, door north"] and figures(tab)[1] == "15"

  // With nothing aimed at or picked, there's no other tile for it to mean.
  tab.press("escape")
  click_here(tab)
  expect figures(tab)[1] == "11"
}
