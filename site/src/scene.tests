// What's drawn on the canvas.
import test_tabs { BrowserTab, TestColor, wait }
import ./player { click_tile, color_of_tile, described_sky, figures, open_game, pass_turns, point }

with test_tabs

fn is_dark(color: TestColor) -> Bool { color.r < 70 and color.g < 70 and color.b < 90 }

fn is_shut_door(color: TestColor) -> Bool { color.r < 140 and color.g > 210 and color.b > 190 }

fn is_open_door(color: TestColor) -> Bool {
  color.r > 240 and 190 < color.g < 230 and color.b < 150
}

// The blue in a line down one tile of the sunlit band, which is enough to know its clouds by.
fn cloud_print(tab: BrowserTab, column: Int) -> List<Int> {
  [-34.0, -27.0, -20.0, -13.0, 13.0, 20.0, 27.0, 34.0].map(
    down => color_of_tile(tab, 2, column, down: down).b
  )
}

fn difference(a: [Int], b: [Int]) -> Int {
  List.filled_by(a.size, index => (a[index] - b[index]).abs()).sum()
}

test "the clouds slide with their band" {
  tab = open_game()
  wait(1s)
  before = cloud_print(tab, 5)
  pass_turns(tab, 1)
  wait(2s)
  expect 2 * difference(before, cloud_print(tab, 6)) < difference(before, cloud_print(tab, 4))
}

test "a plus marks the tiles where the chosen district would work" {
  tab = open_game()
  wait(1s)
  with_plus = color_of_tile(tab, 2, 4, right: 4.0)
  tab.click("Home, 5 coins")
  wait(1s)
  expect with_plus.g + 30 < color_of_tile(tab, 2, 4, right: 4.0).g
}

test "the district that's being aimed is drawn with its door, and goes with the pointer" {
  tab = open_game()
  point(tab, 2, 3)
  wait(1s)
  expect color_of_tile(tab, 2, 3, down: -30.0).r < 160
  point(tab, 2, 9)
  wait(1s)
  expect color_of_tile(tab, 2, 3, down: -30.0).r > 200
}

test "only a district in the wrong climate has an idle sign" {
  tab = open_game()
  click_tile(tab, 1, 3)
  tab.hover("Next turn")
  wait(1s)
  expect is_dark(color_of_tile(tab, 1, 3, right: -22.0, down: -40.5))
  expect not is_dark(color_of_tile(tab, 1, 7, right: -22.0, down: -40.5))
}

test "the storm is drawn in red, where the charter puts it" {
  tab = open_game()
  wait(1s)
  expect [5, 6].all(column => color_of_tile(tab, 3, column, down: 30.0).g < 150)
  expect [5, 6].all(column => color_of_tile(tab, 3, column, down: 30.0).r > 150)
  expect [3, 10].all(column => color_of_tile(tab, 3, column, down: 30.0).r < 130)
}

test "a turn moves everything as the labels say, and lights the doors that meet" {
  tab = open_game()
  wait(1s)
  expect is_shut_door(color_of_tile(tab, 0, 4, down: 44.0))
  pass_turns(tab, 1)
  wait(2s)
  expect described_sky(tab)
    == "Observatory in band 1, tile 7. Home in band 2, tile 6. Dock in band 2, tile 7. Home in band 2, tile 8. Dock in band 5, tile 7."
  expect not is_shut_door(color_of_tile(tab, 0, 4, down: 44.0))
  expect is_open_door(color_of_tile(tab, 0, 6, down: 44.0))
  expect is_shut_door(color_of_tile(tab, 1, 6, down: 44.0))
  expect figures(tab) == ["0 / 4", "4", "1 / 30"]
}

test "with reduced motion, a turn jumps straight to its end" {
  tab = open_game()
  tab.set_reduced_motion(true)
  tab.set_frame_rate(20)
  pass_turns(tab, 1)
  wait(100ms)
  expect is_open_door(color_of_tile(tab, 0, 6, down: 44.0))
}

// Food's mark is green, at the left of the gasbag, and a lens's is blue, at the right.
test "the picture shows who has food and who has lenses" {
  tab = open_game()
  click_tile(tab, 2, 3)
  pass_turns(tab, 2)
  wait(3s)
  has_food = [(2, 5), (1, 4), (1, 5)]
    .map(((row, column)) => color_of_tile(tab, row, column, right: -27.0, down: 27.5))
    .map(color => color.g > color.r + 40 and color.g > color.b + 80)
  has_lenses = [(2, 5), (1, 4), (1, 5)]
    .map(((row, column)) => color_of_tile(tab, row, column, right: 15.0, down: 27.5))
    .map(color => color.b > color.r + 60)
  expect has_food == [true, false, false] and has_lenses == [false, true, false]
}

test "the tag on the picture is by the district that will be met" {
  tab = open_game()
  point(tab, 2, 3)
  wait(1s)
  expect color_of_tile(tab, 1, 7, right: -18.0, down: 58.0).r < 140
  expect color_of_tile(tab, 1, 6, right: -18.0, down: 58.0).r > 200
}
