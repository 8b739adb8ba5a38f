// The outlook, and a district's forecast.
import test_tabs { css }
import ./player {
  book_after, choose_voyage, click_tile, figures, gold_farm, load, open_after, open_game, outlook,
  pass_turns, passes, point,
}
import ./rules/game { Move }
import ./rules/sky { Spot }

with test_tabs

// The farm gains two tiles a turn on the raft, whose homes are three and five tiles east of tile
// 4, with the dock between them. So it only ever meets the dock, on turns 2, 8 and 14.
test "pointing at a tile foretells its meetings, and they come true" {
  tab = open_game()
  point(tab, 2, 3)
  expect tab.texts(css(".events li"))
    == ["in 2 Meets a dock, gives 2 food", "in 8 Meets a dock, gives 8 food"]

  click_tile(tab, 2, 3)
  pass_turns(tab, 2)
  expect figures(tab)[1] == "2"
  expect tab.texts(css(".events b")) == ["in 6", "in 12"]
}

test "a door that faces away meets nobody" {
  tab = open_game()
  tab.click("Door south")
  point(tab, 2, 3)
  expect outlook(tab) == "With this farm, no stars get charted: no home gets to eat."
  expect not tab.has_text(css(".inspector"), "gives")
}

test "the outlook counts the district that's being aimed, and then the one that's moored" {
  tab = open_game()
  expect outlook(tab) == "As things stand, no stars get charted: no food is grown."
  point(tab, 2, 8)
  expect outlook(tab) == "With this farm, you finish on turn 14."
  click_tile(tab, 2, 8)
  expect outlook(tab) == "As things stand, you finish on turn 14."
}

test "the storm's next throw is foretold" {
  tab = open_game()
  point(tab, 3, 8)
  expect tab.texts(css(".events li")).first()
    == "in 1 The storm throws it south, into a sheltered band"
}

// The dock gets two crates on turn 2, and the homes turn them into two lenses.
test "a district's forecast has both what it gets and what it gives" {
  tab = open_game()
  click_tile(tab, 2, 3)
  point(tab, 1, 7)
  expect tab.texts(css(".events li"))[..3] == [
    "in 1 Meets an observatory",
    "in 2 Meets a farm, gets 2 food",
    "in 5 Meets an observatory, gives 2 lenses",
  ]
}

// A door that faces the north pole can't meet anyone.
test "a forecast with no meetings looks no further than the end of the game" {
  tab = open_game()
  for (turns, span) in [(0, "12 turns"), (29, "1 turn")] {
    load(tab, book_after(:charter(:first_harvest), passes(turns)))
    point(tab, 0, 0)
    expect tab.texts(css(".lonely"))
      == ["It lines up with nobody in another band in the next {span}."]
  }
}

test "the reason for no stars follows the town as it's built, and goes once there are some" {
  tab = open_game()
  choose_voyage(tab, "The Ferry")
  expect outlook(tab) == "As things stand, no stars get charted: no food is grown."
  click_tile(tab, 4, 3)
  expect outlook(tab) == "As things stand, no stars get charted: no home gets to eat."
  tab.click("Dock, 2 coins")
  point(tab, 3, 6)
  expect outlook(tab) == "With this dock, you finish on turn 22."
}

test "the reason counts the district that's being aimed, and the side that its door is on" {
  tab = open_game()
  choose_voyage(tab, "Two Doors")
  tab.click("Home, 5 coins")
  point(tab, 2, 10)
  expect outlook(tab) == "With this home, no stars get charted: no lens reaches an observatory."
  tab.press("r")
  expect outlook(tab) == "With this home, no stars get charted: no home gets to eat."
}

test "an open sky gives its reason too" {
  tab = open_game()
  choose_voyage(tab, "Open Sky")
  expect outlook(tab) == "As things stand, you end with 0 stars: no food is grown."
}

// The farm is salvaged after its first pass, which feeds the stars of turns 9, 10 and 13.
test "a reason appears once the last star has been charted, and doesn't move the buttons" {
  salvage = Move.salvage(Spot { row: 2, column: 5 })
  tab = open_after(:charter(:first_harvest), [gold_farm] + passes(9) + [salvage] + passes(3))
  expect outlook(tab) == "As things stand, time runs out at 3 stars."
  button = tab.bounding_box("Next turn")
  pass_turns(tab, 1)
  expect outlook(tab)
    == "As things stand, time runs out at 3 stars: no observatory gathers three lenses in a clear band."
  expect tab.bounding_box("Next turn") == button
}
