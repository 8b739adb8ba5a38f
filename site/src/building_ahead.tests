// Building from a later turn's view.
import test_tabs { BrowserTab, css, wait }
import ./player {
  banner, board, book_after, card, choose_voyage, click_tile, color_of_tile, described_sky, figures,
  gold_farm, look_later, moor, open_after, open_game, outlook, pass_turns, passes, point, press_all,
  saved_book, tap_tile,
}

with test_tabs

test "a farm that's aimed at a later turn is moored today, where its band will carry it there" {
  tab = open_game()
  look_later(tab, 5)
  point(tab, 2, 1)
  expect card(tab) == [
    "New farm",
    "In band 3, tile 2, door north",
    "Today's tile is band 3, tile 9.",
    "In store on turn 5: 4 of 8 food",
    "Counted from today, turn 0.",
  ]
  expect banner(tab) == ["Looking ahead to turn 5", "0 of 4 stars, 1 coin"]
  aimed = described_sky(tab)
  expect aimed.contains("Home in band 2, tile 2, with 5 food and 1 lens.")
  expect aimed.contains("Farm in band 3, tile 2, with 4 food.")
  expect aimed.ends_with("and 5. Crossing from band 3, tile 2 to band 2, tile 2: 6 food.")
  expect figures(tab) == ["0 / 4", "4", "0 / 30"] and tab.stored(:local, "sliding-clouds") is none

  click_tile(tab, 2, 1)
  expect figures(tab) == ["0 / 4", "0", "0 / 30"] and described_sky(tab) == aimed
  pass_turns(tab, 1)
  expect figures(tab)[2] == "1 / 30" and banner(tab).is_empty()
  expect described_sky(tab).contains("Farm in band 3, tile 10.")

  pass_turns(tab, 4)
  point(tab, 1, 1)
  expect figures(tab) == ["0 / 4", "1", "5 / 30"]
    and tab.is_visible("In store: 5 of 6 food, 1 of 6 lenses")
}

test "Enter moors from the view, and so does a second tap, or the side panel's button" {
  set_time_limit(120s)
  way = each("Enter", "tap", "button")
  tab = open_game(has_touch_screen: way != "Enter")
  look_later(tab, 5)
  if way == "Enter" { tab.press("left") } else { tap_tile(tab, 2, 6) }
  expect figures(tab)[1] == "4" and tab.is_visible("Today's tile is band 3, tile 2.")
  match way {
    "Enter" => tab.press("enter")
    "tap" => tap_tile(tab, 2, 6)
    else => tab.tap("Moor it here for 4 coins")
  }

  expect figures(tab)[1] == "0" and card(tab)[..2] == ["Farm", "In band 3, tile 7, door north"]
  tab.click("Back to now")
  expect described_sky(tab).contains("Farm in band 3, tile 2.")
}

test "the coins that are in the view can't be spent" {
  tab = open_after(:charter(:first_harvest), [gold_farm])
  look_later(tab, 20)
  tab.click("Dock, 2 coins")
  click_tile(tab, 2, 0)
  why = "You don't have enough coins today. A home pays one for each meal."
  expect card(tab) == ["Open cloud", "In band 3, tile 1", "Today's tile is band 3, tile 11.", why]
  expect tab.has_text(css(".toasts"), why)
  click_tile(tab, 2, 10)
  tab.click("Turn door (−1)")
  expect figures(tab)[1] == "0" and banner(tab)[1] == "4 of 4 stars, 17 coins"
  expect saved_book(tab) == book_after(:charter(:first_harvest), [gold_farm])
}

test "a farm that the storm would throw is shown where it lands, and the page says so" {
  tab = open_game()
  choose_voyage(tab, "Far Fields")
  look_later(tab, 1)
  expect described_sky(tab).contains("The storm covers tiles 4 and 5 of bands 4 and 5.")
  point(tab, 3, 3)
  expect card(tab) == [
    "New farm",
    "In band 5, tile 4, door north",
    "Today's tile is band 4, tile 5.",
    "The storm throws it south on turn 1.",
    "In store on turn 1: 2 of 8 food",
    "Counted from today, turn 0.",
  ]
  expect outlook(tab)
    == "With this farm, no stars get charted: no observatory gathers three lenses in a clear band."

  // Its door is drawn in the southern band, and not in the one that's pointed at.
  wait(1s)
  has_door = [3, 4].map(row => color_of_tile(tab, row, 3, down: -42.0)).map(it => it.g > it.r + 40)
  expect has_door == [false, true]

  click_tile(tab, 3, 3)
  expect figures(tab)[1] == "8" and card(tab)[..2] == ["Farm", "In band 5, tile 4, door north"]
}

test "one that's thrown there and back is in its own band, but the page still says so" {
  tab = open_game()
  choose_voyage(tab, "Far Fields")
  look_later(tab, 2)
  point(tab, 3, 2)
  expect card(tab)[1..5] == [
    "In band 4, tile 6, door north",
    "Today's tile is band 4, tile 5.",
    "It's idle in a squally band. It needs a sunlit one.",
    "The storm throws it south on turn 1, then north on turn 2.",
  ]
}

test "today's tile decides what can be moored, and today's band what can be salvaged" {
  tab = open_after(:charter(:far_fields), [moor(3, 4, :farm)])
  look_later(tab, 1)
  tab.click("Dock, 2 coins")
  click_tile(tab, 3, 3)
  why = "Today there's still a district in band 4, tile 5."
  expect card(tab).last() == why and tab.has_text(css(".toasts"), why) and figures(tab)[1] == "8"

  click_tile(tab, 4, 3)
  tab.click("Salvage (+2)")
  expect figures(tab)[1] == "10" and not described_sky(tab).contains("Farm")
  tab.click("Undo")
  expect figures(tab)[1] == "8" and banner(tab)[0] == "Looking ahead to turn 1"
  expect described_sky(tab).contains("Farm in band 5, tile 4")

  click_tile(tab, 4, 3)
  tab.click("Turn door (−1)")
  expect figures(tab)[1] == "7" and tab.is_visible("In band 5, tile 4, door south")

  // A turn on, it's out of reach, though it's seen back in band 4.
  pass_turns(tab, 1)
  look_later(tab, 1)
  click_tile(tab, 3, 5)
  expect tab.is_visible("In band 4, tile 6, door south")
    and tab.is_visible("Today's tile is band 5, tile 4.")
  expect not tab.is_visible("Salvage (+2)")
}

test "a tile that's empty in the view has no dot if today's is taken" {
  tab = open_after(:charter(:far_fields), [moor(3, 4, :farm)])
  look_later(tab, 3)
  tab.click("Dock, 2 coins")
  wait(1s)
  has_plus = [0, 1, 2].map(column => color_of_tile(tab, 3, column).g > 160)
  expect has_plus == [true, false, true]
}

// This test and the next are on turn 11 of a game that would be won on turn 14, with turn 20
// chosen.
test "a district that wins sooner is shown on the winning turn, where a tap picks what's drawn" {
  tab = open_after(:charter(:first_harvest), [gold_farm] + passes(11))
  look_later(tab, 9)
  tab.click("Observatory, 6 coins")
  tap_tile(tab, 0, 7)
  expect banner(tab)[0] == "Looking ahead to turn 13"
  expect card(tab)[1..4] == [
    "In band 1, tile 6, door north",
    "Today's tile is band 1, tile 2.",
    "With it you win on turn 13, before turn 14.",
  ]

  // The old observatory is drawn on tile 7, and is on tile 9 once nothing is aimed.
  tap_tile(tab, 0, 6)
  expect card(tab)[..2] == ["Observatory", "In band 1, tile 9, door south"]
}

test "one that puts off the win is aimed at the turn that was shown, and is paid for once" {
  tab = open_after(:charter(:first_harvest), [gold_farm] + passes(11))
  look_later(tab, 9)
  expect figures(tab)[1] == "11"
  tab.click("Dock, 2 coins")
  point(tab, 2, 8)
  expect banner(tab)[0] == "Looking ahead to turn 17"
  expect card(tab)[1..4] == [
    "In band 3, tile 12, doors north and south",
    "Today's tile is band 3, tile 6.",
    "It's aimed at turn 14, but with it you no longer win then.",
  ]

  tab.double_click(board())
  expect figures(tab)[1] == "9"
  for _ in 0..6 { tab.press("[") }
  expect described_sky(tab).contains("Dock in band 3, tile 9")
}

// The districts that the board describes, without their stores.
fn districts_shown(tab: BrowserTab) -> List<Text> {
  described_sky(tab)
    .split('.')
    .list()
    .filter(it => it.contains(" in band "))
    .map(it => Text(it.cut_text(", with ").0.trim()))
}

test "what's seen while aiming is what passing gives, for a town that's all built from the view" {
  set_time_limit(120s)
  tab = open_game()
  choose_voyage(tab, "Heavy Weather")
  pass_turns(tab, 1)
  look_later(tab, 13)
  for (key, row, column) in [("2", 2, 3), ("3", 2, 4), ("2", 2, 5), ("4", 3, 9)] {
    tab.press(key)
    click_tile(tab, row, column)
  }

  press_all(tab, "1 r")
  point(tab, 1, 8)
  (foreseen, tally) = (districts_shown(tab), banner(tab)[1])
  click_tile(tab, 1, 8)
  pass_turns(tab, 13)
  expect foreseen.size == 5 and districts_shown(tab) == foreseen
  (stars, coins, turn) = (figures(tab)[0], figures(tab)[1], figures(tab)[2])
  expect turn == "14 / 35" and tally == "{stars.replace("/", "of")} stars, {coins} coins"
}
