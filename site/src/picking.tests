// The card keeps to the district that was chosen, and its buttons change no other.
import test_tabs { BrowserTab, css }
import ./player { card, described_sky, figures, load, look_later, open_game, press_all, with_farm }
import ./rules/game { Move }
import ./rules/logbook { Logbook }
import ./rules/sky { Spot }

with test_tabs

const salvage = "Salvage (+2)"
const turn_door = "Turn door (−1)"

fn open_with_farm_and_home(farm: Spot, home: Spot) -> BrowserTab {
  tab = open_game()
  var book = with_farm(:heavy_weather, farm.row, farm.column)
  book.moves.get_or_insert(book.voyage, []).push(:moor(home, :home, :north))
  load(tab, book)
  tab
}

fn tab_to(tab: BrowserTab, button: Str) {
  for _ in 0..20 {
    if not tab.is_focused(button) { tab.press("tab") }
  }

  expect tab.is_focused(button)
}

// With the farm gone, the view has the home thrown onto the farm's tile.
test "a second Enter on Salvage takes nothing more, whether or not Enter picked the district" {
  tab = open_with_farm_and_home(Spot { row: 1, column: 6 }, Spot { row: 2, column: 4 })
  press_all(tab, each("] left up left enter", "] left up left"))
  expect card(tab)[0] == "Farm"
  tab_to(tab, salvage)
  press_all(tab, "enter enter [")
  expect figures(tab)[1] == "17" and described_sky(tab) == "Home in band 3, tile 5."
}

test "Turn door keeps to its home, though that changes the winning turn that's in view" {
  tab = open_game()
  load(tab, with_farm(:first_harvest, 2, 8))
  press_all(tab, "n n n n n n")
  look_later(tab, 10)
  press_all(tab, "left up left left enter")
  today = "Today's tile is band 2, tile 1."
  expect card(tab)[..3] == ["Home", "In band 2, tile 5, door south", today]
  tab_to(tab, turn_door)
  tab.press("enter")
  expect card(tab)[..3] == ["Home", "In band 2, tile 3, door north", today]
  expect tab.texts(css(".outlook")) == ["As things stand, you finish on turn 17."]
  tab.press("enter")
  expect card(tab)[..3] == ["Home", "In band 2, tile 5, door south", today]
  expect tab.texts(css(".outlook")) == ["As things stand, you finish on turn 14."]
  expect figures(tab)[1] == "1"
}

test "a district that's picked with the keys is followed through a turn" {
  tab = open_with_farm_and_home(Spot { row: 1, column: 1 }, Spot { row: 1, column: 2 })
  press_all(tab, "left up left left left left left enter n")
  expect card(tab)[..2] == ["Farm", "In band 2, tile 1, door north"]
  tab.click(salvage)
  expect figures(tab)[1] == "17" and described_sky(tab) == "Home in band 2, tile 2."
}
