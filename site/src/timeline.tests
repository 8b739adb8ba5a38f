// The timeline's slider and its marks.
import test_tabs { BrowserTab, css, wait }
import ./picture/layout { bands_top }
import ./player {
  banner, board, book_after, choose_voyage, figures, gold_farm, load, look_later, open_after,
  open_game, pass_turns, passes, point, scale_of,
}

with test_tabs

const slider = "Turn in view"

fn marks(tab: BrowserTab) -> List<Text> { tab.texts(css(".marks li")) }

// How far across the slider a mark's middle is.
fn offset_of(tab: BrowserTab, mark: Str) -> F64 {
  box = tab.bounding_box(mark)
  box.x + box.width / 2.0 - tab.bounding_box(slider).x
}

test "the marks are the stars to come, counting what's aimed, and the medals' limits" {
  tab = open_game()
  limits: List<Text> = [
    "The limit for gold is turn 14",
    "The limit for silver is turn 18",
    "The last turn is 30",
  ]
  expect marks(tab) == limits
  look_later(tab, 5)
  point(tab, 2, 1)
  expect marks(tab) == [9, 10, 13, 14].map(turn => "A star on turn {turn}") + limits
  tab.press("escape")
  expect marks(tab) == limits
}

test "a limit goes once it has passed, an open sky has none, and a game that's over has no timeline" {
  tab = open_game()
  for (turns, count) in [(14, 3), (15, 2), (19, 1), (30, 0)] {
    load(tab, book_after(:charter(:first_harvest), passes(turns)))
    expect marks(tab).size == count and tab.is_visible(slider) == (turns < 30)
  }

  choose_voyage(tab, "Open Sky")
  expect marks(tab) == ["The last turn is 40"]
}

test "a click on a mark views its turn, and a drag goes on from there" {
  tab = open_after(:charter(:first_harvest), [gold_farm])
  pass_turns(tab, 2)
  tab.point_at(slider, offset_of(tab, css(".marks .star:first-child")), 8.0)
  tab.pointer_down()
  expect banner(tab)[0] == "Looking ahead to turn 9"
  tab.point_at(slider, offset_of(tab, css(".marks .silver")), 8.0)
  expect banner(tab).last() == "Won, so turn 18 never comes"
  tab.point_at(slider, 1.0, 8.0)
  tab.pointer_up()
  expect banner(tab).is_empty() and tab.attribute(slider, "aria-valuetext") == "Now, turn 2"
}

test "a finger chooses a turn on a phone, and steps from it" {
  tab = open_game(has_touch_screen: true)
  tab.resize(360, 740)
  tab.finger_down(slider, offset_of(tab, css(".marks .gold")), 22.0)
  tab.finger_up()
  expect banner(tab)[0] == "Looking ahead to turn 14"
  for step in ["Look later", "Look later", "Look earlier"] { tab.tap(step) }
  expect banner(tab)[0] == "Looking ahead to turn 15"
}

test "the slider has its own arrow keys, and leaves the game its others" {
  tab = open_game()
  for key in ["right", "right", "]", "left"] { tab.press_in(slider, key) }
  expect tab.attribute(slider, "aria-valuetext") == "Turn 2" and tab.is_visible("Moor a farm")
  tab.press_in(slider, "n")
  expect banner(tab).is_empty() and figures(tab)[2] == "1 / 30"
}

test "its thumb follows the turn in view as its ends move" {
  tab = open_game()
  pass_turns(tab, 2)
  expect tab.value(slider) == "2"
  tab.click("Undo")
  expect tab.value(slider) == "1"
  load(tab, book_after(:open_sky, passes(35)))
  expect tab.value(slider) == "35"
  look_later(tab, 3)
  tab.click("Undo")
  expect tab.value(slider) == "38"
  choose_voyage(tab, "First Harvest")
  expect tab.value(slider) == "0"
}

test "the board, the timeline and today's figures fit together, and the banner covers no tile" {
  (width, height) = each((360, 740), (1024, 650), (1366, 650))
  tab = open_after(:charter(:first_harvest), [gold_farm])
  tab.resize(width, height)
  wait(1s)
  canvas = tab.bounding_box(board())
  look_later(tab, 20)
  expect not tab.overflows_horizontally(css("html")) and tab.bounding_box(board()) == canvas
  for part in [board(), css(".timeline"), css(".figures")] {
    box = tab.bounding_box(part)
    expect box.y >= 0.0 and box.y + box.height <= F64(height)
  }

  expect banner(tab).size == 3
  expect tab.bounding_box(css(".banner")).height <= bands_top * scale_of(tab)
}
