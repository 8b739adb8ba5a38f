import test_tabs { BrowserTab, TestColor, wait }
import ./player { click_tile, color_of_tile, open_game, pass_turns, point }

with test_tabs

fn is_dark(color: TestColor) -> Bool { color.r < 70 and color.g < 70 and color.b < 90 }

// The blue in a line down one tile of the sunlit band, which is enough to know its clouds by.
fn cloud_print(tab: BrowserTab, column: Int) -> List<Int> {
  [-34.0, -27.0, -20.0, -13.0, 13.0, 20.0, 27.0, 34.0].map(
    down => color_of_tile(tab, 2, column, down: down).b
  )
}

fn difference(a: [Int], b: [Int]) -> Int {
  List.filled_by(a.size, index => (a[index] - b[index]).abs()).sum()
}

test "the clouds slide with their band" {
  tab = open_game()
  wait(1s)
  before = cloud_print(tab, 5)
  pass_turns(tab, 1)
  wait(2s)
  expect 2 * difference(before, cloud_print(tab, 6)) < difference(before, cloud_print(tab, 4))
}

test "a plus marks the tiles where the chosen district would work" {
  tab = open_game()
  wait(1s)
  with_plus = color_of_tile(tab, 2, 4, right: 4.0)
  tab.click("Home, 5 coins")
  wait(1s)
  expect with_plus.g + 30 < color_of_tile(tab, 2, 4, right: 4.0).g
}

test "the district that's being aimed is drawn with its door, and goes with the pointer" {
  tab = open_game()
  point(tab, 2, 3)
  wait(1s)
  expect color_of_tile(tab, 2, 3, down: -30.0).r < 160
  point(tab, 2, 9)
  wait(1s)
  expect color_of_tile(tab, 2, 3, down: -30.0).r > 200
}

test "only a district in the wrong climate has an idle sign" {
  tab = open_game()
  click_tile(tab, 1, 3)
  tab.hover("Next turn")
  wait(1s)
  expect is_dark(color_of_tile(tab, 1, 3, right: -22.0, down: -40.5))
  expect not is_dark(color_of_tile(tab, 1, 7, right: -22.0, down: -40.5))
}
