// How to play.
import test_tabs { css }
import ./player { open_game }

with test_tabs

test "the help explains looking ahead, and lists its keys" {
  tab = open_game()
  tab.click("How to play")
  expect tab.is_visible("Looking ahead") and tab.has_text(css(".help .shortcuts"), "Look later")
}

test "the help explains sails" {
  tab = open_game()
  tab.click("How to play")
  expect tab.is_visible("Sails") and tab.has_text(css(".help"), "hoist a sail for 2 coins")
}
