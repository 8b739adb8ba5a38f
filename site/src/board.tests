// The labels on the bands.
import test_tabs { css }
import ./player { open_game }

with test_tabs

test "the bands' labels give their climates and their speeds" {
  tab = open_game()
  expect tab.texts(css(".climate")) == ["clear", "sheltered", "sunlit", "squally", "sheltered"]
  expect tab.texts(css(".speed")) == ["2 east", "1 west", "1 east", "2 west", "3 east"]
  expect tab.count(css(".reach")) == 2
}
