// Picking a district. The card then keeps to it, and its buttons change no other.
import random
import test_tabs { BrowserTab, css, wait }
import ./picture/layout { place }
import ./picture/pose { during }
import ./player {
  banner, board, book_after, card, choose_voyage, click_here, click_tile, described_sky, figures,
  gold_farm, load, look_later, moor, move_off_board, open_after, open_game, outlook, pass_turns,
  pixel_of, point, press_all, saved_book, scale_of,
}
import ./rules/game { Game, Move }
import ./rules/game_forecast { Future }
import ./rules/logbook { Logbook }
import ./rules/sky { Spot, all_spots, column_count }
import ./wording

with test_tabs

const salvage = "Salvage (+2)"
const turn_door = "Turn door (−1)"

test "the pick follows its district, which can be turned and salvaged" {
  tab = open_game()
  tab.click("Door south")
  click_tile(tab, 2, 11)
  pass_turns(tab, 2)
  expect tab.is_visible("In band 3, tile 2, door south") and tab.is_visible("In store: 4 of 8 food")
  tab.click("Salvage (+2)")
  expect figures(tab)[1] == "2" and not described_sky(tab).contains("Farm")
  click_tile(tab, 1, 4)
  tab.click("Turn door (−1)")
  expect figures(tab)[1] == "1" and tab.is_visible("In band 2, tile 5, door north")
}

fn tab_to(tab: BrowserTab, button: Str) {
  for _ in 0..20 {
    if not tab.is_focused(button) { tab.press("tab") }
  }

  expect tab.is_focused(button)
}

// With the farm gone, the view has the home thrown onto the farm's tile.
test "a second Enter on Salvage takes nothing more, whether or not Enter picked the district" {
  tab = open_after(:charter(:heavy_weather), [moor(1, 6, :farm), moor(2, 4, :home)])
  press_all(tab, each("] left up left enter", "] left up left"))
  expect card(tab)[0] == "Farm"
  tab_to(tab, salvage)
  press_all(tab, "enter enter [")
  expect figures(tab)[1] == "17" and described_sky(tab) == "Home in band 3, tile 5."
}

test "Turn door keeps to its home, though that changes the winning turn that's in view" {
  tab = open_after(:charter(:first_harvest), [gold_farm])
  press_all(tab, "n n n n n n")
  look_later(tab, 10)
  press_all(tab, "left up left left enter")
  today = "Today's tile is band 2, tile 1."
  expect card(tab)[..3] == ["Home", "In band 2, tile 5, door south", today]
  tab_to(tab, turn_door)
  tab.press("enter")
  expect card(tab)[..3] == ["Home", "In band 2, tile 3, door north", today]
  expect outlook(tab) == "As things stand, you finish on turn 17."
  tab.press("enter")
  expect card(tab)[..3] == ["Home", "In band 2, tile 5, door south", today]
  expect outlook(tab) == "As things stand, you finish on turn 14."
  expect figures(tab)[1] == "1"
}

test "a district that's picked with the keys is followed through a turn" {
  tab = open_after(:charter(:heavy_weather), [moor(1, 1, :farm), moor(1, 2, :home)])
  press_all(tab, "left up left left left left left enter n")
  expect card(tab)[..2] == ["Farm", "In band 2, tile 1, door north"]
  tab.click(salvage)
  expect figures(tab)[1] == "17" and described_sky(tab) == "Home in band 2, tile 2."
}

// Farms and homes that slide onto each other's tiles, and that the storm throws. Each `first`
// gives the same town, with other ids.
fn town(first: Int) -> Logbook {
  plan = [moor(1, 6, :farm), moor(2, 4, :home), moor(1, 8, :farm), moor(1, 9, :farm)]
  book_after(:charter(:heavy_weather), plan[first..] + plan[..first])
}

fn game_in_view(tab: BrowserTab) -> Game {
  turn = tab.value("Turn in view").to_int() else panic("a slider holds a number")
  Future(saved_book(tab).game()).on(turn)
}

type Way = enter | arrows | hover | click

fn show_card(tab: BrowserTab, way: Way, spot: Spot) {
  match way {
    :hover => point(tab, spot.row, spot.column)
    :click => click_tile(tab, spot.row, spot.column)
    :enter | :arrows => {
      tab.press("left")
      for _ in 0..(spot.row - 2).abs() {
        tab.press(if spot.row < 2 { "up" } else { "down" })
      }

      for _ in 0..(spot.column - 6).abs() {
        tab.press(if spot.column < 6 { "left" } else { "right" })
      }

      if way == :enter { tab.press("enter") }
    }
  }
}

test "however a card is shown, and whatever follows, its buttons change that district or none" {
  set_time_limit(180s)
  way = each(Way.enter, :arrows, :hover, :click)
  tab = open_game()
  var rng = random.new(Int(way))
  for round in 0..9 {
    load(tab, town(0))
    press_all(tab, "escape escape")
    look_later(tab, rng.below(2))
    id = rng.below(4)
    show_card(tab, way, game_in_view(tab).sky.find(id) else panic("the town has four districts"))
    button = [turn_door, salvage, "Hoist sail (−2)"][round % 3]
    tab.focus(button)

    // Once the card has left the district, there's nothing that Enter may change.
    var is_on_card = true
    for _ in 0..4 {
      match rng.below(9) {
        0 | 1 => tab.press("n")
        2 | 3 => tab.press("]")
        4 => tab.press("[")
        5 => tab.press("z")
        6 => {
          sky = game_in_view(tab).sky
          other = all_spots().first_where(it => sky.at(it) is some(d) and d.id != id) else continue
          point(tab, other.row, other.column)
          is_on_card = false
        }
        7 => {
          load(tab, town(1))
          is_on_card = false
        }
        else => {}
      }

      before = saved_book(tab).game()
      var expected = copy before
      if is_on_card and before.sky.find(id) is some(today) {
        shown = game_in_view(tab).sky.find(id) else panic("no turn loses a district")
        expect card(tab)[1].starts_with("In {wording.place(shown)},")
        move = [Move.turn_door(today), :salvage(today), :hoist_sail(today)][round % 3]
        expected = before.tried(move) else before
      }

      tab.press("enter")
      expect saved_book(tab).game().moves == expected.moves
      if expected.sky.find(id) is none { is_on_card = false }
    }
  }
}

test "what Enter moors is followed through a throw, and the arrow keys go on from there" {
  tab = open_after(:charter(:heavy_weather), [])
  press_all(tab, "left up enter n")
  expect card(tab)[..2] == ["Farm", "In band 3, tile 6, door north"]
  tab.press("right")
  expect card(tab)[..2] == ["New farm", "In band 3, tile 7, door north"]

  // An aim stays on its tile as the bands slide.
  press_all(tab, "down n")
  expect card(tab)[..2] == ["New farm", "In band 4, tile 7, door north"]
}

test "a pick outlasts another tab's turn, but not its change of charter" {
  (first, second) = (open_game(), open_game())
  press_all(first, "left up enter")
  second.press("n")
  expect card(first)[..2] == ["Home", "In band 2, tile 6, door south"]
  load(second, book_after(:charter(:ferry), [moor(4, 0, :farm)]))
  expect card(first)[0] == "Moor a farm"
}

test "a click on the night sky lets go of the pick, and keeps the turn in view" {
  tab = open_game()
  look_later(tab, 3)
  click_tile(tab, 1, 4)
  (x, y) = pixel_of(tab, 0, 9, down: -150.0)
  tab.point_at(board(), x, y)
  expect card(tab)[..2] == ["Dock", "In band 2, tile 5, doors north and south"]
  click_here(tab)
  expect card(tab)[0] == "Moor a farm" and banner(tab)[0] == "Looking ahead to turn 3"
}

test "Undo brings back a salvaged pick, and without it the arrow keys start from the middle" {
  tab = open_game()
  click_tile(tab, 1, 7)
  tab.click("Salvage (+1)")
  expect figures(tab)[1] == "5" and card(tab)[0] == "Moor a farm"
  tab.press("z")
  expect figures(tab)[1] == "4"
  expect card(tab)[..2] == ["Dock", "In band 2, tile 8, doors north and south"]
  tab.click("Salvage (+1)")
  tab.press("left")
  expect card(tab)[..2] == ["New farm", "In band 3, tile 7, door north"]
}

test "a mouse that stays on the board keeps its aim, and the pick shows once it leaves" {
  tab = open_game()
  choose_voyage(tab, "Heavy Weather")
  click_tile(tab, 1, 1)
  tab.press("n")
  expect card(tab)[..2] == ["New farm", "In band 2, tile 2, door north"]
  move_off_board(tab)
  expect card(tab)[..2] == ["Farm", "In band 2, tile 1, door north"]
}

test "giving the focus to a line of a forecast picks its district" {
  tab = open_game()
  click_tile(tab, 2, 8)
  move_off_board(tab)
  press_all(tab, "escape left right right")
  expect card(tab)[..2] == ["Farm", "In band 3, tile 9, door north"]
  tab.focus("in 5 Meets a home, gives 6 food")
  tab.press("n")
  expect card(tab)[..2] == ["Farm", "In band 3, tile 10, door north"]
}

test "pressing a button picks its district again, if the mouse has aimed at it since the focus" {
  tab = open_after(:charter(:first_harvest), [gold_farm])
  line = "in 5 Meets a home, gives 6 food"
  point(tab, 2, 8)
  tab.focus(line)
  point(tab, 2, 8)
  tab.press("enter")
  expect banner(tab)[0] == "Looking ahead to turn 5"
  expect card(tab)[..2] == ["Farm", "In band 3, tile 2, door north"]
}

// Each turn of the first charter is caught at a different moment, and a different district is
// picked, off its center. They slide both ways and round the edge, and the storm throws the dock.
test "at any moment of a turn, a click or a tap picks the district that's drawn there" {
  set_time_limit(120s)
  is_finger = each(false, true)
  tab = open_game()
  scale = scale_of(tab)
  var game = Logbook {}.game()
  for step in 0..25 {
    report = game.end_turn()
    pass_turns(tab, 1)
    milliseconds = (750 + 170 * step) % 900
    wait(Duration.from_ms(milliseconds))
    pieces = during(report, game.sky, game.turn, F64(milliseconds) / 1000.0).pieces
    piece = pieces[(4 + step) % pieces.size]
    offset = 0.35 * F64(step % 3 - 1)
    column = (piece.column + offset + 0.5).floor_mod(F64(column_count)) - 0.5
    at = place(piece.row + offset, column)
    if is_finger {
      tab.finger_down(board(), at.x * scale, at.y * scale)
      tab.finger_up()
    } else {
      tab.point_at(board(), at.x * scale, at.y * scale)
      click_here(tab)
    }

    spot = game.sky.find(piece.district.id) else panic("no district is lost")
    expect tab.texts(css(".inspector hgroup > *"))
      == [piece.district.kind.label, "In {wording.place(spot)}, {wording.doors(piece.district)}"]
    expect figures(tab)[1] == "4"
  }
}

// The observatory slides from tile 5 to tile 7, and has hardly begun to.
test "a click on a district that's still sliding picks it, and only one on open cloud moors" {
  tab = open_game()
  pass_turns(tab, 1)
  wait(100ms)
  click_tile(tab, 0, 4)
  expect figures(tab)[1] == "4"
  expect tab.is_visible("In band 1, tile 7, door south")

  // Open cloud beside it can still be built on.
  click_tile(tab, 0, 3)
  expect described_sky(tab).contains("Farm in band 1, tile 4.")
}
