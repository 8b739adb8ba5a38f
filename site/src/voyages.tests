// Charters and open skies, with their results and medals.
import test_tabs { BrowserTab, becomes_true, css, role, wait }
import ./player {
  board, book_after, card, choose_voyage, click_here, click_tile, described_sky, figures, load,
  open_game, outlook, pass_turns, passes, point, scale_of,
}

with test_tabs

// Whether each of the Kite's four stars is lit on the canvas.
fn lit_stars(tab: BrowserTab) -> List<Bool> {
  scale = scale_of(tab)
  [(735.0, 96.8), (830.0, 26.4), (885.0, 44.0), (865.0, 88.0)].map(
    ((x, y)) => tab.color_at(board(), x * scale, y * scale).r > 230
  )
}

test "winning a charter lights its stars, earns a medal and leads to the next" {
  set_time_limit(120s)
  tab = open_game()
  click_tile(tab, 2, 8)

  // Eight lenses reach the observatory on turn 9, and it charts one star a turn.
  pass_turns(tab, 10)
  wait(3s)
  expect figures(tab)[0] == "2 / 4" and lit_stars(tab) == [true, true, false, false]
  pass_turns(tab, 4)
  expect tab.is_disabled("Next turn") and not tab.is_visible(role(:dialog, "Result"))
  wait(3s)
  expect lit_stars(tab) == [true, true, true, true]
  expect tab.is_visible("Done on turn 14, for a gold medal.")
  tab.click("Next charter")
  expect tab.is_visible("Two Doors") and figures(tab) == ["0 / 5", "7", "0 / 35"]
  tab.click("Charters")
  expect tab.texts(css(".charters .medal")) == ["gold, turn 14"]
}

test "a slower win says what gold takes, and can be looked at and undone" {
  set_time_limit(120s)
  tab = open_game()
  click_tile(tab, 2, 3)
  pass_turns(tab, 16)
  tab.click("Run")
  wait(4s)
  expect tab.is_visible("Done on turn 17, for a silver medal. Gold takes 14 turns or fewer.")
  tab.click("Look around")
  click_tile(tab, 2, 0)
  expect tab.has_text(css(".toasts"), "This game is over.")
  tab.click("Undo")
  wait(2s)
  expect figures(tab)[2] == "16 / 30" and tab.is_enabled("Next turn")
}

test "a charter can run out, and be played again" {
  set_time_limit(120s)
  tab = open_game()
  pass_turns(tab, 30)
  wait(2s)
  expect tab.is_visible("You charted 0 of 4 stars in 30 turns.")
  tab.click("Play again")
  tab.click("Clear my moves")
  expect figures(tab) == ["0 / 4", "4", "0 / 30"]
}

test "each charter keeps its own game" {
  tab = open_game()
  click_tile(tab, 2, 3)
  tab.click("Run")
  wait(300ms)
  choose_voyage(tab, "Heavy Weather")
  wait(2s)
  expect figures(tab) == ["0 / 7", "24", "0 / 35"] and described_sky(tab) == "An empty sky."
  expect tab.is_visible("The storm stays where it is.")
  choose_voyage(tab, "Far Fields")
  expect tab.is_visible("The storm drifts 1 tile east each turn.")
  choose_voyage(tab, "First Harvest")
  expect figures(tab) == ["0 / 4", "0", "1 / 30"]
}

test "the brief gives the turns for gold and for silver" {
  expect open_game().texts(css(".aims .medal")) == ["by turn 14 for gold", "by 18 for silver"]
}

test "the last charter leads to the open sky, whose ending gives this score and the best" {
  tab = open_game()
  var book = book_after(:charter(:great_survey), passes(45))
  book.moves[:open_sky] = passes(39)
  book.most_stars = 9
  load(tab, book)
  tab.click("On to the open sky")
  pass_turns(tab, 1)
  wait(2s)
  expect tab.is_visible("You charted 0 stars") and tab.is_visible("Your best on any planet is 9.")
}

test "README.md's first game runs as it's shown" {
  set_time_limit(120s)
  tab = open_game()
  expect figures(tab) == ["0 / 4", "4", "0 / 30"]
  expect described_sky(tab)
    == "Observatory in band 1, tile 5. Home in band 2, tile 7. Dock in band 2, tile 8. Home in band 2, tile 9. Dock in band 4, tile 9."
  point(tab, 2, 8)
  expect card(tab) == ["New farm", "In band 3, tile 9, door north"]
  expect tab.texts(css(".events li"))[0] == "in 5 Meets a home, gives 6 food"
  expect outlook(tab) == "With this farm, you finish on turn 14."
  click_here(tab)
  expect figures(tab)[1] == "0"
  expect tab.texts(css(".marks .star")) == [9, 10, 13, 14].map(turn => "A star on turn {turn}")
  tab.click("Run")
  expect becomes_true(60s, () => tab.is_visible("Done on turn 14, for a gold medal."))
  expect tab.is_visible("You charted the Kite") and tab.is_visible("Next charter")
}
