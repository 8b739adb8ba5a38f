// What the page tests do as a player would.
import json
import test_tabs { BrowserTab, TestColor, css, open_blank_tab }
import ./picture/layout { middle_of }
import ./rules/district { Facing, Kind }
import ./rules/game { Move }
import ./rules/logbook { Logbook, Voyage }
import ./rules/sky { Spot }

// Frames are slow to draw without a GPU, so the tests ask for few.
pub fn open_game(has_touch_screen: Bool = false) -> BrowserTab {
  tab = open_blank_tab()
  if has_touch_screen { tab.add_touch_screen() }
  tab.set_frame_rate(2)
  tab.visit("/")
  tab
}

pub fn moor(row: Int, column: Int, kind: Kind, facing: Facing = :north) -> Move {
  :moor(Spot { row, column }, kind, facing)
}

pub fn passes(count: Int) -> List<Move> { List.filled(count, Move.end_turn) }

// With no other move, this wins First Harvest on turn 14.
pub const gold_farm: Move = moor(2, 8, :farm)

// A save of this game, after these moves.
pub fn book_after(voyage: Voyage, moves: [Move]) -> Logbook {
  var book = Logbook { voyage }
  book.moves[voyage] = moves
  book
}

// Saves it as another tab would. A browser tells a tab of that a moment late, and until then it
// isn't heard.
pub fn load(tab: BrowserTab, book: Logbook, is_heard: Bool = true) {
  tab.store(:local, "sliding-clouds", json.encode(book), is_heard: is_heard)
}

pub fn open_after(voyage: Voyage, moves: [Move]) -> BrowserTab {
  tab = open_game()
  load(tab, book_after(voyage, moves))
  tab
}

pub fn saved_book(tab: BrowserTab) -> Logbook {
  json.decode<Logbook>(tab.stored(:local, "sliding-clouds") else "")
}

pub fn board() -> Text { css(".board > canvas") }

// The screen's pixels to one of the picture's units.
pub fn scale_of(tab: BrowserTab) -> F64 { tab.bounding_box(board()).width / layout.width }

// Where a tile's middle is on the screen's canvas, once it's moved by some of the picture's units.
pub fn pixel_of(
  tab: BrowserTab,
  row: Int,
  column: Int,
  right: F64 = 0.0,
  down: F64 = 0.0,
) -> (F64, F64) {
  middle = middle_of(Spot { row, column })
  scale = scale_of(tab)
  ((middle.x + right) * scale, (middle.y + down) * scale)
}

pub fn point(tab: BrowserTab, row: Int, column: Int) {
  (x, y) = pixel_of(tab, row, column)
  tab.point_at(board(), x, y)
}

pub fn move_off_board(tab: BrowserTab) { tab.hover(css("h1")) }

// Clicks without moving the mouse.
pub fn click_here(tab: BrowserTab) {
  tab.pointer_down()
  tab.pointer_up()
}

pub fn click_tile(tab: BrowserTab, row: Int, column: Int) {
  point(tab, row, column)
  click_here(tab)
}

pub fn tap_tile(tab: BrowserTab, row: Int, column: Int) {
  (x, y) = pixel_of(tab, row, column)
  tab.finger_down(board(), x, y)
  tab.finger_up()
}

pub fn color_of_tile(
  tab: BrowserTab,
  row: Int,
  column: Int,
  right: F64 = 0.0,
  down: F64 = 0.0,
) -> TestColor {
  (x, y) = pixel_of(tab, row, column, right: right, down: down)
  tab.color_at(board(), x, y)
}

pub fn pass_turns(tab: BrowserTab, count: Int) {
  for _ in 0..count { tab.click("Next turn") }
}

// The stars, the coins and the turn.
pub fn figures(tab: BrowserTab) -> List<Text> { tab.texts(css(".figures dd")) }

pub fn card(tab: BrowserTab) -> List<Text> { tab.texts(css(".inspector :is(h3, p)")) }

pub fn outlook(tab: BrowserTab) -> Text {
  [sentence] = tab.texts(css(".outlook")) else panic("the page has one outlook")
  sentence
}

pub fn described_sky(tab: BrowserTab) -> Text { tab.name_of(board()) }

pub fn choose_voyage(tab: BrowserTab, title: Str) {
  tab.click("Charters")
  tab.click(css(".charters strong", text: title))
}

pub fn press_all(tab: BrowserTab, keys: Str) {
  for key in keys.words() { tab.press(key) }
}

pub fn look_later(tab: BrowserTab, turns: Int) {
  for _ in 0..turns { tab.press("]") }
}

// What's said of the later turn that's in view, which is nothing if today is.
pub fn banner(tab: BrowserTab) -> List<Text> { tab.texts(css(".banner [role=status] p")) }
