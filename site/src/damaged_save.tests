// What the player is told of a damaged save, and what's kept of it.
import json
import test_tabs { BrowserTab, css }
import ./player {
  book_after, choose_voyage, click_tile, described_sky, figures, gold_farm, load, moor, open_after,
  open_game, pass_turns, passes, saved_book,
}
import ./rules/game { Move }
import ./rules/logbook { Logbook }
import ./rules/sky { Spot }

with test_tabs

const fresh_start = "Your saved games and medals couldn't be read, so this is a fresh start."
const going_on = "Your save can't be read. Your next move will replace it with the game on show. If you've played in another tab, reload first."

fn stopped_on(turn: Int) -> Text {
  "The rest of this game couldn't be replayed, so it stopped on turn {turn}."
}

fn notices(tab: BrowserTab) -> List<Text> { tab.texts(css(".brief [role=alert]")) }

// The texts that have been set aside, oldest first.
fn kept_texts(tab: BrowserTab) -> List<Text> {
  ["", ".2", ".3", ".4", ".5", ".6"].filter_map(
    it => tab.stored(:local, "sliding-clouds.unread{it}")
  )
}

// No charter has anything to salvage there.
const refused = Move.salvage(Spot { row: 2, column: 0 })

test "a save that can't be read gives a new game" {
  tab = open_game()
  pass_turns(tab, 1)
  tab.store(:local, "sliding-clouds", `{"voyage": 7`)
  tab.reload()
  expect figures(tab) == ["0 / 4", "4", "0 / 30"]
}

test "the player is told of a save that can't be read, and playing on doesn't erase it" {
  tab = open_game()
  expect tab.count(css(".unreadable")) == 0
  damaged = `{"best_turns": [["ferry", 16]], "voyage": {"charter": "no_such_charter"}}`
  tab.store(:local, "sliding-clouds", damaged)
  tab.reload()
  expect tab.texts(css(".unreadable")) == [fresh_start]
  pass_turns(tab, 1)
  expect tab.count(css(".unreadable")) == 0
  expect tab.stored(:local, "sliding-clouds.unread") == damaged
}

test "a save that's stale or damaged isn't mistaken for another tab's move" {
  tab = open_game()
  tab.store(:local, "sliding-clouds", `{"voyage": 7`)
  pass_turns(tab, 1)
  tab.set_storage_full(true)
  pass_turns(tab, 3)
  tab.click("Undo")
  tab.set_storage_full(false)
  pass_turns(tab, 1)
  tab.reload()
  expect figures(tab)[2] == "4 / 30"
}

test "a save that becomes unreadable while the page is open isn't called a fresh start" {
  tab = open_after(:charter(:first_harvest), [gold_farm])
  pass_turns(tab, 3)
  tab.store(:local, "sliding-clouds", "garbage")
  expect figures(tab)[2] == "3 / 30" and notices(tab) == [going_on]
  tab.reload()
  expect figures(tab)[2] == "0 / 30" and notices(tab) == [fresh_start]
}

test "a save with a refused move says where it stopped, and the next move keeps the old text" {
  tab = open_game()
  book = book_after(:charter(:first_harvest), passes(1) + [refused] + passes(3))
  load(tab, book)
  tab.reload()
  expect figures(tab)[2] == "1 / 30" and notices(tab) == [stopped_on(1)]
  pass_turns(tab, 1)
  expect figures(tab)[2] == "2 / 30" and notices(tab).is_empty()
  expect tab.stored(:local, "sliding-clouds.unread") == json.encode(book)
}

test "whatever the page was doing when the save was damaged, the next move does as it says" {
  past = each("nothing", "a turn", "a fresh start and a turn")
  tab = open_game()
  if past == "a fresh start and a turn" {
    tab.store(:local, "sliding-clouds", "older garbage")
    tab.reload()
  }

  turns = if past == "nothing" { 0 } else { 1 }
  pass_turns(tab, turns)
  expect notices(tab).is_empty()
  tab.store(:local, "sliding-clouds", "garbage")
  expect notices(tab) == [going_on]
  pass_turns(tab, 1)
  expect saved_book(tab).game().turn == turns + 1
  expect notices(tab).is_empty() and kept_texts(tab).last() == "garbage"
}

// An open sky that stops on this turn, beside a sound game and a medal.
fn damaged_book(turn: Int) -> Logbook {
  var book = book_after(:charter(:first_harvest), [gold_farm])
  book.best_turns[:ferry] = 16
  book.voyage = :open_sky
  book.moves[:open_sky] = passes(turn) + [refused, :end_turn]
  book
}

type Change = turn | mooring | undo | start_over | new_planet

fn make(tab: BrowserTab, change: Change) {
  match change {
    :turn => pass_turns(tab, 1)
    :mooring => click_tile(tab, 0, 0)
    :undo => tab.click("Undo")
    :start_over => for step in ["Start over", "Clear my moves"] { tab.click(step) }
    :new_planet => for step in ["New planet", "Leave it"] { tab.click(step) }
  }
}

test "however a game that was cut short is changed, it says so until then, and nothing is lost" {
  set_time_limit(120s)
  is_full = each(false, true)
  tab = open_game()
  var texts = List<Text>()
  for index, change in Change.all {
    book = damaged_book(1 + index)
    texts.push(json.encode(book))
    load(tab, book)
    choose_voyage(tab, "First Harvest")
    expect notices(tab).is_empty()
    choose_voyage(tab, "Open Sky")
    tab.reload()
    expect notices(tab) == [stopped_on(1 + index)]

    tab.set_storage_full(is_full)
    make(tab, change)
    expect notices(tab).is_empty()
    expect if is_full { saved_book(tab) == book } else { kept_texts(tab) == texts }

    tab.set_storage_full(false)
    pass_turns(tab, 1)
    saved = saved_book(tab)
    expect kept_texts(tab) == texts
    expect saved.game().turn == [index + 3, index + 2, index + 1, 1, 1][index]
    expect saved.best_turns == book.best_turns
    expect saved.moves.get(:charter(:first_harvest)) == book.moves.get(:charter(:first_harvest))
  }
}

test "a tab that hasn't heard of the save's mending doesn't replace the text that was kept" {
  tab = open_game()
  var book = damaged_book(1)
  load(tab, book)
  text = json.encode(book)
  book.moves[:open_sky] = passes(5)
  tab.store(:local, "sliding-clouds.unread", text, is_heard: false)
  load(tab, book, is_heard: false)
  pass_turns(tab, 1)
  expect figures(tab)[2] == "5 / 40" and saved_book(tab) == book and kept_texts(tab)[0] == text
}

test "play that there's no room to save outlasts a change of charter, but not another tab's save" {
  tab = open_game()
  load(tab, damaged_book(1))
  tab.set_storage_full(true)
  pass_turns(tab, 2)
  expect tab.has_text(css(".toasts"), "Your changes couldn't be saved on this device.")
  for title in ["First Harvest", "Open Sky"] { choose_voyage(tab, title) }
  expect figures(tab)[2] == "3 / 40"
  tab.set_storage_full(false)
  load(tab, book_after(:charter(:ferry), [moor(4, 0, :farm)]))
  expect figures(tab)[2] == "0 / 35"
}

test "choosing a charter replaces a save that has become unreadable, with its games and medals" {
  tab = open_game()
  var book = book_after(:charter(:first_harvest), [gold_farm])
  book.best_turns[:ferry] = 23
  load(tab, book)
  pass_turns(tab, 2)
  tab.store(:local, "sliding-clouds", "garbage")
  expect notices(tab) == [going_on]
  choose_voyage(tab, "Two Doors")
  expect notices(tab).is_empty()
  tab.reload()
  tab.click("Charters")
  expect tab.texts(css(".charters li:nth-child(3) :is(strong, .medal)"))
    == ["The Ferry", "bronze, turn 23"]
  tab.click(css(".charters strong", text: "First Harvest"))
  expect figures(tab)[2] == "2 / 30" and kept_texts(tab) == ["garbage"]
}

test "a game that's cut short at its first move has nothing to undo, and outlasts a refusal" {
  tab = open_game()
  book = book_after(:charter(:heavy_weather), [refused, :end_turn])
  load(tab, book)
  tab.reload()
  expect notices(tab) == [stopped_on(0)]
  expect tab.is_disabled("Undo") and tab.is_disabled("Start over")
  click_tile(tab, 0, 0)
  expect tab.has_text(css(".toasts"), "That band is out of reach.")
  expect notices(tab) == [stopped_on(0)] and kept_texts(tab).is_empty()
  click_tile(tab, 1, 0)
  expect figures(tab)[1] == "20" and described_sky(tab) == "Farm in band 2, tile 1."
  expect notices(tab).is_empty() and kept_texts(tab) == [json.encode(book)]
}
