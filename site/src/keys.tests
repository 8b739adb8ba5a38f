import test_tabs { BrowserTab, becomes_true, css }
import ./player {
  board, card, choose_voyage, described_sky, figures, gold_farm, load, move_off_board, open_after,
  open_game, passes, press_all, saved_book,
}

with test_tabs

test "the game can be played from the keyboard" {
  tab = open_game()
  press_all(tab, "left right right r enter")
  expect tab.is_visible("In band 3, tile 9, door south")
    and figures(tab) == ["0 / 4", "0", "0 / 30"]
  press_all(tab, "n n z")
  expect described_sky(tab).contains("Farm in band 3, tile 10.") and figures(tab)[2] == "1 / 30"
}

test "the aim wraps round the planet, and stops at the pole" {
  tab = open_game()
  press_all(tab, "3 up up up up right right right right right right")
  expect tab.is_visible("New dock") and tab.is_visible("In band 1, tile 1, doors north and south")
  tab.press("escape")
  expect tab.is_visible("Moor a dock")
}

test "Enter on a button presses it, and moors nothing" {
  tab = open_game()
  tab.press("left")
  tab.press_in("Next turn", "enter")
  expect figures(tab) == ["0 / 4", "4", "1 / 30"]
}

test "keys do nothing to the game while the help is open" {
  tab = open_game()
  tab.click("How to play")
  tab.press("n")
  expect tab.has_text(css(".help"), "The storm blows.") and figures(tab)[2] == "0 / 30"
  tab.click("Back to the clouds")
  tab.press("n")
  expect figures(tab)[2] == "1 / 30"
}

test "the door turns back again, by its key or by a right click" {
  tab = open_game()
  press_all(tab, "r r")
  expect tab.attribute("Door north", "aria-pressed") == "true"
  tab.right_click(board())
  expect tab.attribute("Door south", "aria-pressed") == "true" and figures(tab)[1] == "4"
}

test "the help explains looking ahead, and lists its keys" {
  tab = open_game()
  tab.click("How to play")
  expect tab.is_visible("Looking ahead") and tab.has_text(css(".help .shortcuts"), "Look later")
}

fn hold(tab: BrowserTab, key: Str, repeats: Int) {
  tab.key_down(key)
  for _ in 0..repeats { tab.key_repeat(key) }
  tab.key_up(key)
}

test "holding z takes back one move, and pressing it again takes back another" {
  tab = open_after(:charter(:first_harvest), [gold_farm] + passes(13))
  hold(tab, "z", 20)
  expect figures(tab)[2] == "12 / 30"
  tab.reload()
  expect figures(tab)[2] == "12 / 30"
  tab.press("z")
  expect figures(tab)[2] == "11 / 30"
}

test "no key that's held takes back more than one move, even with the focus on Undo" {
  set_time_limit(120s)
  tab = open_after(:charter(:first_harvest), [gold_farm] + passes(13))
  book = saved_book(tab)
  kept = book.game().moves[..13]
  for target in [board(), "Undo"] {
    for key in commands.map(it => Text(it.keys)) + ["enter", "space"] {
      load(tab, book)
      tab.focus(target)
      hold(tab, key, 2)
      expect saved_book(tab).game().moves.starts_with(kept)
      tab.press("escape")
    }
  }
}

test "the other keys repeat" {
  tab = open_game()
  for key in ["n", "]", "right"] { hold(tab, key, 2) }
  expect figures(tab)[2] == "3 / 30" and tab.is_visible("Looking ahead to turn 6")
  expect tab.is_visible("In band 3, tile 9, door north")
}

test "First Harvest is won with the arrows, Space and p" {
  set_time_limit(120s)
  tab = open_game()
  press_all(tab, "left right right")
  expect card(tab)[..2] == ["New farm", "In band 3, tile 9, door north"]
  tab.press("space")
  expect figures(tab)[1] == "0"
  tab.press("p")
  expect becomes_true(60s, () => tab.is_visible("Done on turn 14, for a gold medal."))
  expect figures(tab)[1] == "17"
}

test "a dock has both doors, but r still chooses the door of the next district" {
  tab = open_game()
  choose_voyage(tab, "Heavy Weather")
  move_off_board(tab)
  press_all(tab, "3 r left")
  expect card(tab)[..2] == ["New dock", "In band 3, tile 7, doors north and south"]
  expect tab.is_disabled("Door north") and tab.is_disabled("Door south")
  tab.press("2")
  expect card(tab)[..2] == ["New home", "In band 3, tile 7, door south"] and figures(tab)[1] == "24"
}
