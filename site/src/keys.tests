// Playing from the keyboard, and keys that are held.
import test_tabs { BrowserTab, becomes_true, css }
import ./player {
  board, card, described_sky, figures, gold_farm, load, open_after, open_game, passes, press_all,
  saved_book,
}

with test_tabs

test "the game can be played from the keyboard" {
  tab = open_game()
  press_all(tab, "left right right r enter")
  expect tab.is_visible("In band 3, tile 9, door south")
    and figures(tab) == ["0 / 4", "0", "0 / 30"]
  press_all(tab, "n n z")
  expect described_sky(tab).contains("Farm in band 3, tile 10.") and figures(tab)[2] == "1 / 30"
}

test "Enter on a button presses it, and moors nothing" {
  tab = open_game()
  tab.press("left")
  tab.press_in("Next turn", "enter")
  expect figures(tab) == ["0 / 4", "4", "1 / 30"]
}

test "keys do nothing to the game while the help is open" {
  tab = open_game()
  tab.click("How to play")
  tab.press("n")
  expect tab.has_text(css(".help"), "The storm blows.") and figures(tab)[2] == "0 / 30"
  tab.click("Back to the clouds")
  tab.press("n")
  expect figures(tab)[2] == "1 / 30"
}

fn hold(tab: BrowserTab, key: Str, repeats: Int) {
  tab.key_down(key)
  for _ in 0..repeats { tab.key_repeat(key) }
  tab.key_up(key)
}

test "holding z takes back one move, and pressing it again takes back another" {
  tab = open_after(:charter(:first_harvest), [gold_farm] + passes(13))
  hold(tab, "z", 20)
  expect figures(tab)[2] == "12 / 30"
  tab.reload()
  expect figures(tab)[2] == "12 / 30"
  tab.press("z")
  expect figures(tab)[2] == "11 / 30"
}

test "no key that's held takes back more than one move, even with the focus on Undo" {
  set_time_limit(120s)
  tab = open_after(:charter(:first_harvest), [gold_farm] + passes(13))
  book = saved_book(tab)
  kept = book.game().moves[..13]
  for target in [board(), "Undo"] {
    for key in commands.map(it => Text(it.keys)) + ["enter", "space"] {
      load(tab, book)
      tab.focus(target)
      hold(tab, key, 2)
      expect saved_book(tab).game().moves.starts_with(kept)
      tab.press("escape")
    }
  }
}

test "the other keys repeat" {
  tab = open_game()
  for key in ["n", "]", "right"] { hold(tab, key, 2) }
  expect figures(tab)[2] == "3 / 30" and tab.is_visible("Looking ahead to turn 6")
  expect tab.is_visible("In band 3, tile 9, door north")
}

test "First Harvest is won with the arrows, Space and p" {
  set_time_limit(120s)
  tab = open_game()
  press_all(tab, "left right right")
  expect card(tab)[..2] == ["New farm", "In band 3, tile 9, door north"]
  tab.press("space")
  expect figures(tab)[1] == "0"
  tab.press("p")
  expect becomes_true(60s, () => tab.is_visible("Done on turn 14, for a gold medal."))
  expect figures(tab)[1] == "17"
}
