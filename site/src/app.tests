import test_tabs { TestColor, css, wait }
import ./player {
  click_tile, color_of_tile, described_sky, figures, open_game, pass_turns, point, tap_tile,
}

with test_tabs

fn is_shut_door(color: TestColor) -> Bool { color.r < 140 and color.g > 210 and color.b > 190 }

fn is_open_door(color: TestColor) -> Bool {
  color.r > 240 and 190 < color.g < 230 and color.b < 150
}

test "the storm is drawn in red, where the charter puts it" {
  tab = open_game()
  wait(1s)
  expect [5, 6].all(column => color_of_tile(tab, 3, column, down: 30.0).g < 150)
  expect [5, 6].all(column => color_of_tile(tab, 3, column, down: 30.0).r > 150)
  expect [3, 10].all(column => color_of_tile(tab, 3, column, down: 30.0).r < 130)
}

test "the bands' labels give their climates and their speeds" {
  tab = open_game()
  expect tab.texts(css(".climate")) == ["clear", "sheltered", "sunlit", "squally", "sheltered"]
  expect tab.texts(css(".speed")) == ["2 east", "1 west", "1 east", "2 west", "3 east"]
  expect tab.count(css(".reach")) == 2
}

test "a turn moves everything as the labels say, and lights the doors that meet" {
  tab = open_game()
  wait(1s)
  expect is_shut_door(color_of_tile(tab, 0, 4, down: 44.0))
  pass_turns(tab, 1)
  wait(2s)
  expect described_sky(tab)
    == "Observatory in band 1, tile 7. Home in band 2, tile 6. Dock in band 2, tile 7. Home in band 2, tile 8. Dock in band 5, tile 7."
  expect not is_shut_door(color_of_tile(tab, 0, 4, down: 44.0))
  expect is_open_door(color_of_tile(tab, 0, 6, down: 44.0))
  expect is_shut_door(color_of_tile(tab, 1, 6, down: 44.0))
  expect figures(tab) == ["0 / 4", "4", "1 / 30"]
}

test "a click moors a district, and a second click doesn't pay twice" {
  tab = open_game()
  tab.click("Dock, 2 coins")
  click_tile(tab, 2, 3)
  click_tile(tab, 2, 3)
  expect figures(tab)[1] == "2"
  expect described_sky(tab).contains("Dock in band 3, tile 4.")
}

// The observatory slides from tile 5 to tile 7, and has hardly begun to.
test "a click on a district that's still sliding picks it, and only one on open cloud moors" {
  tab = open_game()
  pass_turns(tab, 1)
  wait(100ms)
  click_tile(tab, 0, 4)
  expect figures(tab)[1] == "4"
  expect tab.is_visible("In band 1, tile 7, door south")

  // Open cloud beside it can still be built on.
  click_tile(tab, 0, 3)
  expect described_sky(tab).contains("Farm in band 1, tile 4.")
}

test "a move that's refused says why, and costs nothing" {
  tab = open_game()
  click_tile(tab, 4, 0)
  expect tab.has_text(css(".toasts"), "That band is out of reach.")
  tab.click("Home, 5 coins")
  click_tile(tab, 1, 0)
  expect tab.has_text(css(".toasts"), "You don't have enough coins.")
  expect figures(tab)[1] == "4"
}

test "pointing at the wrong climate gives a warning" {
  tab = open_game()
  point(tab, 1, 0)
  expect tab.texts(css(".caution")) == ["It's idle in a sheltered band. It needs a sunlit one."]
  point(tab, 2, 0)
  expect tab.count(css(".caution")) == 0
}

test "the selection follows its district, which can be turned and salvaged" {
  tab = open_game()
  tab.click("Door south")
  click_tile(tab, 2, 11)
  pass_turns(tab, 2)
  expect tab.is_visible("In band 3, tile 2, door south") and tab.is_visible("In store: 4 of 8 food")
  tab.click("Salvage (+2)")
  expect figures(tab)[1] == "2" and not described_sky(tab).contains("Farm")
  click_tile(tab, 1, 4)
  tab.click("Turn door (−1)")
  expect figures(tab)[1] == "1" and tab.is_visible("In band 2, tile 5, door north")
}

test "a finger aims with one tap, and moors with another on the same tile" {
  tab = open_game(has_touch_screen: true)
  tap_tile(tab, 2, 3)
  tap_tile(tab, 2, 4)
  expect figures(tab)[1] == "4" and tab.is_visible("New farm")
  tap_tile(tab, 2, 4)
  expect figures(tab)[1] == "0" and described_sky(tab).contains("Farm in band 3, tile 5.")
}

test "or with the side panel's button, for the price that it names" {
  tab = open_game(has_touch_screen: true)
  tab.tap("Dock, 2 coins")
  tap_tile(tab, 2, 3)
  tab.tap("Moor it here for 2 coins")
  expect figures(tab)[1] == "2" and described_sky(tab).contains("Dock in band 3, tile 4.")
}

test "turning the sound off is remembered" {
  tab = open_game()
  expect tab.attribute("Sound", "aria-pressed") == "true"
  tab.click("Sound")
  tab.reload()
  expect tab.attribute("Sound", "aria-pressed") == "false"
}

test "it fits a phone, and a small laptop without scrolling" {
  tab = open_game()
  tab.resize(360, 740)
  expect not tab.overflows_horizontally(css("html"))
  tab.resize(1366, 650)
  expect not tab.overflows_horizontally(css("html"))
  expect tab.bounding_box(css(".game")).height <= 650.0
}

test "with reduced motion, a turn jumps straight to its end" {
  tab = open_game()
  tab.set_reduced_motion(true)
  tab.set_frame_rate(20)
  pass_turns(tab, 1)
  wait(100ms)
  expect is_open_door(color_of_tile(tab, 0, 6, down: 44.0))
}

// Food's mark is green, at the left of the gasbag, and a lens's is blue, at the right.
test "the picture shows who has food and who has lenses" {
  tab = open_game()
  click_tile(tab, 2, 3)
  pass_turns(tab, 2)
  wait(3s)
  has_food = [(2, 5), (1, 4), (1, 5)]
    .map(((row, column)) => color_of_tile(tab, row, column, right: -27.0, down: 27.5))
    .map(color => color.g > color.r + 40 and color.g > color.b + 80)
  has_lenses = [(2, 5), (1, 4), (1, 5)]
    .map(((row, column)) => color_of_tile(tab, row, column, right: 15.0, down: 27.5))
    .map(color => color.b > color.r + 60)
  expect has_food == [true, false, false] and has_lenses == [false, true, false]
}
