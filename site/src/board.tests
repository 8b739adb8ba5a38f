import test_tabs { css, wait }
import ./picture/layout { place }
import ./picture/pose { during }
import ./player { board, click_here, figures, open_game, pass_turns, scale_of }
import ./rules/logbook { Logbook }
import ./rules/sky { column_count }
import ./wording

with test_tabs

// Each turn of the first charter is caught at a different moment, and a different district is
// picked, off its center. They slide both ways and round the edge, and the storm throws the dock.
test "at any moment of a turn, a click or a tap picks the district that's drawn there" {
  set_time_limit(120s)
  is_finger = each(false, true)
  tab = open_game()
  scale = scale_of(tab)
  var game = Logbook {}.game()
  for step in 0..25 {
    report = game.end_turn()
    pass_turns(tab, 1)
    milliseconds = (750 + 170 * step) % 900
    wait(Duration.from_ms(milliseconds))
    pieces = during(report, game.sky, game.turn, F64(milliseconds) / 1000.0).pieces
    piece = pieces[(4 + step) % pieces.size]
    offset = 0.35 * F64(step % 3 - 1)
    column = (piece.column + offset + 0.5).floor_mod(F64(column_count)) - 0.5
    at = place(piece.row + offset, column)
    if is_finger {
      tab.finger_down(board(), at.x * scale, at.y * scale)
      tab.finger_up()
    } else {
      tab.point_at(board(), at.x * scale, at.y * scale)
      click_here(tab)
    }

    spot = game.sky.find(piece.district.id) else panic("no district is lost")
    expect tab.texts(css(".inspector hgroup > *"))
      == [piece.district.kind.label, "In {wording.place(spot)}, {wording.doors(piece.district)}"]
    expect figures(tab)[1] == "4"
  }
}
