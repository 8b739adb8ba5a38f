// What the player is told of a damaged save, and what's kept of it.
import json
import test_tabs { BrowserTab, css }
import ./player { figures, load, open_game, pass_turns, with_farm }
import ./rules/game { Move }
import ./rules/logbook { Logbook }
import ./rules/sky { Spot }

with test_tabs

const fresh_start = "Your saved games and medals couldn't be read, so this is a fresh start."
const going_on = "Your save can't be read. Your next move will replace it with the game on show. If you've played in another tab, reload first."

fn stopped_on(turn: Int) -> Text {
  "The rest of this game couldn't be replayed, so it stopped on turn {turn}."
}

fn notices(tab: BrowserTab) -> List<Text> { tab.texts(css(".brief [role=alert]")) }

fn kept_text(tab: BrowserTab) -> Text? { tab.stored(:local, "sliding-clouds.unread") }

// No charter has anything to salvage there.
const refused = Move.salvage(Spot { row: 2, column: 0 })

test "a save that becomes unreadable while the page is open isn't called a fresh start" {
  tab = open_game()
  load(tab, with_farm(:first_harvest, 2, 8))
  pass_turns(tab, 3)
  tab.store(:local, "sliding-clouds", "garbage")
  expect figures(tab)[2] == "3 / 30" and notices(tab) == [going_on]
  tab.reload()
  expect figures(tab)[2] == "0 / 30" and notices(tab) == [fresh_start]
}

test "a save with a refused move says where it stopped, and the next move keeps the old text" {
  tab = open_game()
  var book = Logbook {}
  book.moves[book.voyage] = [:end_turn, refused, :end_turn, :end_turn, :end_turn]
  load(tab, book)
  tab.reload()
  expect figures(tab)[2] == "1 / 30" and notices(tab) == [stopped_on(1)]
  pass_turns(tab, 1)
  expect figures(tab)[2] == "2 / 30" and notices(tab).is_empty()
  expect kept_text(tab) == json.encode(book)
}
