// Choosing the next district's door.
import test_tabs
import ./player { board, card, choose_voyage, figures, move_off_board, open_game, press_all }

with test_tabs

test "the door turns back again, by its key or by a right click" {
  tab = open_game()
  press_all(tab, "r r")
  expect tab.attribute("Door north", "aria-pressed") == "true"
  tab.right_click(board())
  expect tab.attribute("Door south", "aria-pressed") == "true" and figures(tab)[1] == "4"
}

test "a dock has both doors, but r still chooses the door of the next district" {
  tab = open_game()
  choose_voyage(tab, "Heavy Weather")
  move_off_board(tab)
  press_all(tab, "3 r left")
  expect card(tab)[..2] == ["New dock", "In band 3, tile 7, doors north and south"]
  expect tab.is_disabled("Door north") and tab.is_disabled("Door south")
  tab.press("2")
  expect card(tab)[..2] == ["New home", "In band 3, tile 7, door south"] and figures(tab)[1] == "24"
}
