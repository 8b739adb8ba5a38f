// The Sound button.
import test_tabs
import ./player { open_game }

with test_tabs

test "turning the sound off is remembered" {
  tab = open_game()
  expect tab.attribute("Sound", "aria-pressed") == "true"
  tab.click("Sound")
  tab.reload()
  expect tab.attribute("Sound", "aria-pressed") == "false"
}
