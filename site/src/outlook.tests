import test_tabs { css, wait }
import ./player { click_tile, color_of_tile, figures, load, open_game, pass_turns, point }
import ./rules/game { Move }
import ./rules/logbook { Logbook }

with test_tabs

// The farm gains two tiles a turn on the raft, whose homes are three and five tiles east of tile
// 4, with the dock between them. So it only ever meets the dock, on turns 2, 8 and 14.
test "pointing at a tile foretells its meetings, and they come true" {
  tab = open_game()
  point(tab, 2, 3)
  expect tab.texts(css(".events li"))
    == ["in 2 Meets a dock, gives 2 food", "in 8 Meets a dock, gives 8 food"]

  click_tile(tab, 2, 3)
  pass_turns(tab, 2)
  expect figures(tab)[1] == "2"
  expect tab.texts(css(".events b")) == ["in 6", "in 12"]
}

test "the tag on the picture is by the district that will be met" {
  tab = open_game()
  point(tab, 2, 3)
  wait(1s)
  expect color_of_tile(tab, 1, 7, right: -18.0, down: 58.0).r < 140
  expect color_of_tile(tab, 1, 6, right: -18.0, down: 58.0).r > 200
}

test "a door that faces away meets nobody" {
  tab = open_game()
  tab.click("Door south")
  point(tab, 2, 3)
  expect tab.texts(css(".outlook")) == ["With this farm, no stars get charted."]
  expect not tab.has_text(css(".inspector"), "gives")
}

test "the outlook counts the district that's being aimed, and then the one that's moored" {
  tab = open_game()
  expect tab.texts(css(".outlook")) == ["As things stand, no stars get charted."]
  point(tab, 2, 8)
  expect tab.texts(css(".outlook")) == ["With this farm, you finish on turn 14."]
  click_tile(tab, 2, 8)
  expect tab.texts(css(".outlook")) == ["As things stand, you finish on turn 14."]
}

test "the storm's next throw is foretold" {
  tab = open_game()
  point(tab, 3, 8)
  expect tab.texts(css(".events li")).first()
    == "in 1 The storm throws it south, into a sheltered band"
}

// The dock gets two crates on turn 2, and the homes turn them into two lenses.
test "a district's forecast has both what it gets and what it gives" {
  tab = open_game()
  click_tile(tab, 2, 3)
  point(tab, 1, 7)
  expect tab.texts(css(".events li"))[..3] == [
    "in 1 Meets an observatory",
    "in 2 Meets a farm, gets 2 food",
    "in 5 Meets an observatory, gives 2 lenses",
  ]
}

// A door that faces the north pole can't meet anyone.
test "a forecast with no meetings looks no further than the end of the game" {
  tab = open_game()
  var book = Logbook {}
  for (turns, span) in [(0, "12 turns"), (29, "1 turn")] {
    book.moves[book.voyage] = List.filled(turns, Move.end_turn)
    load(tab, book)
    point(tab, 0, 0)
    expect tab.texts(css(".lonely"))
      == ["It lines up with nobody in another band in the next {span}."]
  }
}
