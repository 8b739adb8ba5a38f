// A save that tabs share, or that there's no room for.
import test_tabs { wait }
import ./player {
  choose_voyage, click_tile, figures, gold_farm, load, open_after, open_game, pass_turns, passes,
  saved_book,
}

with test_tabs

test "two tabs play the same game, and neither loses the other's moves" {
  (first, second) = (open_game(), open_game())
  click_tile(first, 2, 3)
  first.click("Run")
  wait(300ms)
  pass_turns(second, 1)
  wait(3s)
  expect figures(first) == ["0 / 4", "2", "2 / 30"] and figures(second) == figures(first)
}

test "the game goes on when nothing can be saved" {
  tab = open_game()
  tab.set_storage_full(true)
  click_tile(tab, 2, 3)
  pass_turns(tab, 2)
  expect figures(tab) == ["0 / 4", "2", "2 / 30"]
}

test "a tab that hasn't yet heard of another's move doesn't undo or overwrite it" {
  tab = open_game()
  pass_turns(tab, 1)
  var newer = saved_book(tab)
  for step in ["Next turn", "Undo"] {
    newer.moves.get_or_insert(newer.voyage, []).extend([:end_turn, :end_turn])
    load(tab, newer, is_heard: false)
    tab.click(step)
    expect saved_book(tab) == newer
    expect figures(tab)[2] == "{newer.game().turn} / 30"
  }
}

test "a win isn't credited to a charter that another tab has just chosen" {
  tab = open_after(:charter(:first_harvest), [gold_farm] + passes(13))
  expect figures(tab)[2] == "13 / 30"
  var newer = saved_book(tab)
  newer.voyage = :charter(:great_survey)
  newer.moves[newer.voyage] = [:end_turn]
  load(tab, newer, is_heard: false)
  pass_turns(tab, 1)
  expect saved_book(tab) == newer
  expect figures(tab) == ["0 / 12", "24", "1 / 45"]
}

test "nor does mooring, starting over or leaving a planet lose a move that wasn't heard of" {
  tab = open_game()
  choose_voyage(tab, "Open Sky")
  var newer = saved_book(tab)
  for attempt_number in 0..3 {
    newer.moves.get_or_insert(:open_sky, []).push(:end_turn)
    load(tab, newer, is_heard: false)
    match attempt_number {
      0 => click_tile(tab, 0, 0)
      1 => for step in ["Start over", "Clear my moves"] { tab.click(step) }
      else => for step in ["New planet", "Leave it"] { tab.click(step) }
    }

    expect saved_book(tab) == newer
    expect figures(tab) == ["0", "24", "{newer.game().turn} / 40"]
  }
}
