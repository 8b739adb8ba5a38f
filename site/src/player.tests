// What the page tests do as a player would.
import json
import test_tabs { BrowserTab, TestColor, css, open_blank_tab, wait }
import ./picture/layout { middle_of }
import ./rules/charters { Charter }
import ./rules/logbook { Logbook }
import ./rules/sky { Spot }

// Frames are slow to draw without a GPU, so the tests ask for few.
pub fn open_game() -> BrowserTab {
  tab = open_blank_tab()
  tab.set_frame_rate(2)
  tab.visit("/")
  tab
}

// The page hears this as another tab's save.
pub fn load(tab: BrowserTab, book: Logbook) {
  tab.store(:local, "sliding-clouds", json.encode(book))
}

pub fn saved_book(tab: BrowserTab) -> Logbook {
  json.decode<Logbook>(tab.stored(:local, "sliding-clouds") else "")
}

pub fn board() -> Text { css(".board > canvas") }

// Where a tile's middle is on the screen's canvas, once it's moved by some of the picture's units.
pub fn pixel_of(
  tab: BrowserTab,
  row: Int,
  column: Int,
  right: F64 = 0.0,
  down: F64 = 0.0,
) -> (F64, F64) {
  middle = middle_of(Spot { row, column })
  scale = tab.bounding_box(board()).width / layout.width
  ((middle.x + right) * scale, (middle.y + down) * scale)
}

pub fn point(tab: BrowserTab, row: Int, column: Int) {
  (x, y) = pixel_of(tab, row, column)
  tab.point_at(board(), x, y)
}

// Clicks without moving the mouse.
pub fn click_here(tab: BrowserTab) {
  tab.pointer_down()
  tab.pointer_up()
}

pub fn click_tile(tab: BrowserTab, row: Int, column: Int) {
  point(tab, row, column)
  click_here(tab)
}

pub fn tap_tile(tab: BrowserTab, row: Int, column: Int) {
  (x, y) = pixel_of(tab, row, column)
  tab.finger_down(board(), x, y)
  tab.finger_up()
}

pub fn color_of_tile(
  tab: BrowserTab,
  row: Int,
  column: Int,
  right: F64 = 0.0,
  down: F64 = 0.0,
) -> TestColor {
  (x, y) = pixel_of(tab, row, column, right: right, down: down)
  tab.color_at(board(), x, y)
}

pub fn pass_turns(tab: BrowserTab, count: Int) {
  for _ in 0..count { tab.click("Next turn") }
}

// The stars, the coins and the turn.
pub fn figures(tab: BrowserTab) -> List<Text> { tab.texts(css(".figures dd")) }

pub fn card(tab: BrowserTab) -> List<Text> { tab.texts(css(".inspector :is(h3, p)")) }

pub fn described_sky(tab: BrowserTab) -> Text { tab.name_of(board()) }

pub fn choose_voyage(tab: BrowserTab, title: Str) {
  tab.click("Charters")
  tab.click(css(".charters strong", text: title))
}

pub fn press_all(tab: BrowserTab, keys: Str) {
  for key in keys.words() { tab.press(key) }
}

pub fn look_later(tab: BrowserTab, turns: Int) {
  for _ in 0..turns { tab.press("]") }
}

// What's said of the later turn that's in view, which is nothing if today is.
pub fn banner(tab: BrowserTab) -> List<Text> { tab.texts(css(".banner [role=status] p")) }

// A fresh charter, but for a farm on this tile with its door north.
pub fn with_farm(charter: Charter, row: Int, column: Int) -> Logbook {
  var book = Logbook { voyage: :charter(charter) }
  book.moves[book.voyage] = [:moor(Spot { row, column }, :farm, :north)]
  book
}

pub fn move_off_board(tab: BrowserTab) { tab.hover(css("h1")) }
