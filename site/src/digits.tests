// Reads numbers off the canvas from its pixels, and compares them with the game's.
import test_tabs { BrowserTab, TestColor, wait }
import ./picture/layout { Point, middle_of, place }
import ./player {
  board, click_tile, gold_farm, look_later, moor, open_after, pass_turns, passes, point, scale_of,
}
import ./rules/district { Good }
import ./rules/game { Move }
import ./rules/logbook { Voyage }
import ./rules/sky { Spot }

with test_tabs

// The digits from 0 to 9. The page uses the system's bold font, and these rough shapes have been
// tried against DejaVu Sans.
const shapes: List<Text> = [
  "..###.. #####.. ######. ######. ...###. ######. ..####. ####### .#####. .####..",
  ".##.##. ..###.. ....### #..#### ..####. ##..... .##.... ....### ###.### ##..##.",
  "##...## ..###.. ....### ....### .##.##. #####.. ##..... ....##. ###.### ##...##",
  "##...## ..###.. ...###. .#####. .#..##. ######. ######. ...###. .#####. ###.###",
  "##...## ..###.. ..###.. .###### ##..##. ....### ###.### ...##.. .#####. .######",
  "##...## ..###.. .###... ....### ####### .....## ##...## ..###.. ##...## .....##",
  ".##.##. ..###.. ###.... #...### ....##. ....### .##.### ..##... ###.### ....##.",
  "..###.. ####### ####### ######. ....##. ######. ..####. .###... .#####. .####..",
]

// Whether there's ink at each point, in columns from the left.
type Print = List<List<Bool>>

// The points are this far apart, in the picture's units.
const grain = 0.75

// The digits in a strip of the canvas that runs to the right from `left`.
fn read_digits(tab: BrowserTab, left: Point, width: F64, is_ink: fn(TestColor) -> Bool) -> Text {
  scale = scale_of(tab)
  var digits = "", mark = Print()
  for x in 0..(width / grain).to_int_clamped(1, 100) {
    column = List.filled_by(18, y => {
      at = Point { x: left.x + F64(x) * grain, y: left.y + F64(y - 9) * grain }
      is_ink(tab.color_at(board(), at.x * scale, at.y * scale))
    })

    if column.has(true) {
      mark.push(column)
    } else {
      digits.add(digit_of(mark))
      mark.clear()
    }
  }

  digits + digit_of(mark)
}

// The digit that a mark is most like. A small letter is too short to be one.
fn digit_of(mark: Print) -> Text {
  top = mark.filter_map(column => column.find(true)).min() else return ""
  bottom = mark.filter_map(column => column.find_last_where(it => it)).max() else return ""
  height = bottom + 1 - top
  if height <= 12 { return "" }
  misses = List.filled_by(10, digit => {
    var count = 0
    for x, column in mark {
      for y in 0..height {
        shape = shapes[(2 * y + 1) * shapes.size / (2 * height)]
        if column[top + y] != (shape[8 * digit + (2 * x + 1) * 7 / (2 * mark.size)] == '#') {
          count += 1
        }
      }
    }

    count
  })

  "{misses.find_where(count => count == misses.min()) else panic("there are ten")}"
}

// A big window, for sharp digits, in which nothing bobs.
fn open_still(voyage: Voyage, moves: [Move]) -> BrowserTab {
  tab = open_after(voyage, moves)
  tab.resize(1600, 1000, pixel_ratio: 2.0)
  tab.set_reduced_motion(true)
  wait(1s)
  tab
}

// Food is counted at the left of the gasbag, and lenses at the right.
fn count_shown(tab: BrowserTab, row: Int, column: Int, good: Good) -> Text {
  tile = middle_of(Spot { row, column })
  left = Point { x: tile.x + (if good == :food { -20.5 } else { 21.5 }), y: tile.y + 27.5 }
  read_digits(tab, left, 11.0, color => color.r > 150)
}

// The number on the tag that's centered here, in rows and columns.
fn tag_shown(tab: BrowserTab, row: F64, column: F64) -> Text {
  middle = place(row, column)
  read_digits(tab, Point { ..middle, x: middle.x - 3.0 }, 22.5, color => color.g < 110)
}

test "a store's counts on the canvas are the ones in the side panel" {
  set_time_limit(120s)
  tab = open_still(:charter(:first_harvest), [gold_farm] + passes(7))
  expect [Good.food, :lenses].map(good => count_shown(tab, 1, 11, good)) == ["3", "1"]
  expect count_shown(tab, 2, 3, :food) == "4"
  point(tab, 1, 11)
  expect tab.is_visible("In store: 3 of 6 food, 1 of 6 lenses")
}

test "the counts are redrawn as the turns pass" {
  set_time_limit(120s)
  tab = open_still(:charter(:first_harvest), [gold_farm] + passes(7))
  pass_turns(tab, 1)
  wait(3s)
  expect count_shown(tab, 1, 11, :lenses) == "5" and count_shown(tab, 2, 4, :food) == "6"
  pass_turns(tab, 1)
  wait(3s)
  expect count_shown(tab, 2, 5, :food) == "8"
}

// A farm on tile 4 would meet the dock in 2 turns and in 8. Two turns on, that's in 6 and in 12.
test "a tag gives the turns until the first meeting" {
  set_time_limit(120s)
  tab = open_still(:charter(:first_harvest), [])
  point(tab, 2, 3)
  wait(1s)
  expect tag_shown(tab, 1.6, 7.0) == "2"
  click_tile(tab, 2, 3)
  pass_turns(tab, 2)
  wait(3s)
  expect tag_shown(tab, 1.6, 5.0) == "6"
}

// The band runs east by one, so tile 10 has to go round the planet to reach the storm on tile 8.
test "the storm's tag gives the turns until it throws" {
  set_time_limit(120s)
  tab = open_still(:charter(:long_throw), [])
  point(tab, 1, 9)
  wait(1s)
  expect tag_shown(tab, 0.5, 7.5) == "10"
}

// By turn 7 the storm lies across the edge, and a dock that will be met in 8 turns is under it.
test "the storm's tag can be read when there's a meeting's tag beside it" {
  set_time_limit(120s)
  docks = [9, 10, 11].map(column => moor(1, column, :dock))
  tab = open_still(:charter(:great_survey), passes(7) + docks)
  tab.click("Dock, 2 coins")
  point(tab, 1, 5)
  wait(1s)
  expect tag_shown(tab, 0.4, 11.0) == "8" and tag_shown(tab, 0.5, 11.5) == "6"
}

// The number on the tag at the door that's north of this tile, and the way that its arrow points.
fn shipment_shown(tab: BrowserTab, row: Int, column: Int) -> (Text, Text) {
  door = place(F64(row) - 0.5, F64(column))
  scale = scale_of(tab)
  is_wide_below = tab.color_at(board(), (door.x - 13.5) * scale, (door.y + 3.0) * scale).g < 110
  is_wide_above = tab.color_at(board(), (door.x - 13.5) * scale, (door.y - 3.0) * scale).g < 110
  (
    read_digits(tab, Point { ..door, x: door.x - 3.0 }, 18.0, color => color.g < 110),
    if is_wide_below == is_wide_above {
      "neither"
    } else if is_wide_below {
      "north"
    } else {
      "south"
    },
  )
}

test "a later turn's picture has its stores, and the crates that cross between bands" {
  set_time_limit(120s)
  tab = open_still(:charter(:first_harvest), [])
  look_later(tab, 5)
  point(tab, 2, 1)
  wait(1s)
  expect shipment_shown(tab, 2, 1) == ("6", "north")
  expect [Good.food, :lenses].map(good => count_shown(tab, 1, 1, good)) == ["5", "1"]
  click_tile(tab, 2, 1)
  wait(1s)
  expect count_shown(tab, 2, 1, :food) == "4"
}
