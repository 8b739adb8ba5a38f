// Hoisting a sail, and the throw that it buys.
import test_tabs { BrowserTab, css, wait }
import ./player {
  banner, choose_voyage, click_tile, color_of_tile, described_sky, figures, look_later, moor,
  open_after, open_game, outlook, pass_turns, passes, point, press_all,
}

with test_tabs

const hoist = "Hoist sail (−2)"

// Heavy Weather, with three farms that the storm touches on turn 1, and docks to their east.
fn open_with_farms(docks: Int = 0) -> BrowserTab {
  raft =
    List.filled_by(3 + docks, index => moor(1, 7 + index, if index < 3 { :farm } else { :dock }))
  open_after(:charter(:heavy_weather), raft)
}

fn hoist_on(tab: BrowserTab, row: Int, column: Int) {
  click_tile(tab, row, column)
  tab.click(hoist)
}

fn coins(tab: BrowserTab) -> Text { figures(tab)[1] }

fn sail_note(tab: BrowserTab) -> List<Text> { tab.texts(css(".inspector .sail")) }

test "a sail is paid for once, buys three farms one throw, and can be undone" {
  set_time_limit(120s)
  tab = open_with_farms()
  click_tile(tab, 1, 9)
  expect coins(tab) == "12" and sail_note(tab).is_empty() and not tab.is_disabled(hoist)
  tab.double_click(hoist)
  expect coins(tab) == "10" and tab.is_disabled(hoist)
  expect sail_note(tab) == ["It has a sail, good for one throw of its raft."]
  expect described_sky(tab)
    == "Farm in band 2, tile 8. Farm in band 2, tile 9. Farm with a sail in band 2, tile 10."

  thrown = "Farm in band 3, tile 7. Farm in band 3, tile 8. Farm in band 3, tile 9."
  pass_turns(tab, 1)
  expect described_sky(tab) == thrown and sail_note(tab).is_empty()
  expect tab.is_visible("In store: 0 of 8 food") and not tab.is_disabled(hoist)
  pass_turns(tab, 12)
  expect described_sky(tab) == thrown and figures(tab) == ["0 / 7", "10", "13 / 35"]

  for _ in 0..14 { tab.click("Undo") }
  expect coins(tab) == "12"
  pass_turns(tab, 1)
  expect described_sky(tab) == thrown.replace("band 3", "band 2")
  for column in 6..9 {
    point(tab, 1, column)
    expect tab.is_visible("In store: 2 of 8 food")
  }
}

test "two sails on a raft outlast a reload, and one throw uses up both" {
  tab = open_with_farms(docks: 1)
  for column in [7, 10] { hoist_on(tab, 1, column) }
  tab.reload()
  expect coins(tab) == "6"
  expect described_sky(tab)
    == "Farm with a sail in band 2, tile 8. Farm in band 2, tile 9. Farm in band 2, tile 10. Dock with a sail in band 2, tile 11."
  pass_turns(tab, 1)
  expect described_sky(tab)
    == "Farm in band 3, tile 7. Farm in band 3, tile 8. Farm in band 3, tile 9. Dock in band 3, tile 10."
}

test "a sail stays with its district when the raft parts" {
  tab = open_with_farms(docks: 2)
  hoist_on(tab, 1, 11)
  click_tile(tab, 1, 10)
  tab.click("Salvage (+1)")
  expect coins(tab) == "7"
  pass_turns(tab, 1)
  expect described_sky(tab)
    == "Farm in band 2, tile 7. Farm in band 2, tile 8. Farm in band 2, tile 9. Dock with a sail in band 2, tile 11."
  pass_turns(tab, 4)
  expect described_sky(tab)
    == "Farm in band 2, tile 3. Farm in band 2, tile 4. Farm in band 2, tile 5. Dock in band 3, tile 7."
}

test "aiming a district that would join a raft with a sail warns of the throw" {
  tab = open_after(:charter(:heavy_weather), [moor(1, 8, :farm), moor(1, 9, :farm)])
  hoist_on(tab, 1, 9)
  look_later(tab, 1)
  expect described_sky(tab).contains("Farm with a sail in band 2, tile 9, with 2 food.")
  point(tab, 1, 6)
  expect tab.is_visible("Today's tile is band 2, tile 8.")
  expect tab.is_visible("The storm throws it south on turn 1.") and sail_note(tab).is_empty()
  expect described_sky(tab).contains(
    "1. Farm in band 3, tile 7. Farm in band 3, tile 8. Farm in band 3, tile 9. The storm"
  )
}

test "a sail that's hoisted from the view is hoisted today" {
  tab = open_game()
  choose_voyage(tab, "The Long Throw")
  look_later(tab, 3)
  expect coins(tab) == "8"
  hoist_on(tab, 1, 5)
  expect coins(tab) == "6" and banner(tab)[0] == "Looking ahead to turn 3"
  expect described_sky(tab).contains("Dock with a sail in band 2, tile 6")
  expect tab.texts(css(".events .storm")) == ["in 4 The storm throws it north, into a clear band"]

  look_later(tab, 1)
  for landed in ["Home in band 1, tile 6", "Dock in band 1, tile 7", "Home in band 1, tile 8"] {
    expect described_sky(tab).contains(landed)
  }

  // It has no sail in the view, but today it can't have a second.
  expect not described_sky(tab).contains("sail") and tab.is_disabled(hoist)
  expect sail_note(tab) == ["It has a sail today, which a throw uses up on turn 4."]
  tab.click("Back to now")
  expect described_sky(tab).contains("Dock with a sail in band 2, tile 3.")
}

test "one that's hoisted by the keys keeps its card and the focus, though the view moves it" {
  tab = open_with_farms()
  look_later(tab, 1)
  press_all(tab, "left up")
  expect tab.is_visible("In band 2, tile 7, door north")
  tab.press_in(hoist, "enter")
  expect tab.is_visible("In band 3, tile 7, door north") and tab.is_focused(hoist)
}

test "a sail needs a band that's in reach, and today's coins" {
  tab = open_game()
  click_tile(tab, 3, 8)
  expect tab.is_visible("In band 4, tile 9, doors north and south") and not tab.is_visible(hoist)
  click_tile(tab, 2, 8)
  tab.click(hoist)
  expect tab.has_text(css(".toasts"), "You don't have enough coins.")
  look_later(tab, 8)
  tab.click(hoist)
  expect tab.has_text(css(".toasts"), "You don't have enough coins today.")
  expect coins(tab) == "0" and not described_sky(tab).contains("sail")
}

test "a sail takes two observatories and a dock to the clear band, as the outlook foretells" {
  moves = [moor(2, 7, :farm), :end_turn, :end_turn, moor(1, 11, :home, facing: :south)]
    + passes(7)
    + [moor(1, 3, :dock)]
    + [4, 5].map(column => moor(1, column, :observatory, facing: :south))
  tab = open_after(:charter(:long_throw), moves)
  expect outlook(tab).contains("no stars get charted") and tab.count(css(".marks .star")) == 0
  hoist_on(tab, 1, 3)
  expect coins(tab) == "2"
  expect outlook(tab) == "As things stand, you finish on turn 13."
  marks = tab.texts(css(".marks .star"))
  expect marks.first() == "A star on turn 10" and marks.last() == "A star on turn 13"
  pass_turns(tab, 1)
  expect figures(tab)[0] == "2 / 6"
  expect described_sky(tab).starts_with(
    "Dock in band 1, tile 5. Observatory in band 1, tile 6. Observatory in band 1, tile 7. Home in band 1, tile 8."
  )
  pass_turns(tab, 3)
  expect figures(tab)[0] == "6 / 6" and figures(tab)[2] == "13 / 40"
}

test "the card's three buttons share a line, and hoisting a sail moves none of them" {
  tab = open_with_farms()
  (width, height) = each((360, 740), (1200, 800))
  tab.resize(width, height)
  click_tile(tab, 1, 9)
  tab.hover(hoist)
  before = tab.bounding_boxes(css(".inspector .row button"))
  expect before.size == 3 and before.all(it => it.y == before[0].y)
  tab.click(hoist)
  expect tab.bounding_boxes(css(".inspector .row button")) == before
}

// The tiles of the farms' stretch of a band that are pink at both the head and the foot of a sail.
fn drawn_sails(tab: BrowserTab, row: Int) -> List<Int> {
  wait(1s)
  [6, 7, 8, 9].filter(column => [(21.0, -28.0), (28.0, -11.0)].all(((right, down)) => {
    color = color_of_tile(tab, row, column, right: right, down: down)
    color.r > 220 and color.g < 90 and color.b > 150
  }))
}

test "a sail is drawn until it's used up, on a phone too" {
  tab = open_with_farms()
  (width, height) = each((360, 740), (1200, 800))
  tab.resize(width, height)
  hoist_on(tab, 1, 9)
  expect drawn_sails(tab, 1) == [9]
  look_later(tab, 1)
  expect drawn_sails(tab, 1).is_empty() and drawn_sails(tab, 2).is_empty()
}
