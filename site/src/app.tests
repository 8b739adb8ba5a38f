// The page as a whole: its layout, and random use.
import test_tabs { css }
import ./player { open_game }

with test_tabs

test "it fits a phone, and a small laptop without scrolling" {
  tab = open_game()
  tab.resize(360, 740)
  expect not tab.overflows_horizontally(css("html"))
  tab.resize(1366, 650)
  expect not tab.overflows_horizontally(css("html"))
  expect tab.bounding_box(css(".game")).height <= 650.0
}

test "nothing panics, whatever is clicked" {
  set_time_limit(120s)
  open_game().run_random_steps(40)
}
