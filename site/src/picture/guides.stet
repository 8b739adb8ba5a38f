// Marks that help the player to aim.
import browser
import ../rules/district { Kind }
import ../rules/sky { Sky, all_spots, column_count }
import ./layout { band_height, middle_of, place, tile_width }
import ./pen { Pen, cream, disc, ink, rod }

// Every tile that's free to moor on has a dot, or a plus if this kind of district would work there.
pub fn draw_moorings(pen: Pen, sky: Sky, kind: Kind) {
  for spot in all_spots() {
    band = sky.bands[spot.row]
    if not band.is_in_reach or sky.at(spot) is not none { continue }
    (x, y) = (middle_of(spot).x, middle_of(spot).y)
    color = if band.climate == :sunlit { "#8a5a3c" } else { cream }
    pen.global_alpha = 0.6
    if kind.works_in(band.climate) {
      rod(pen, color, 2.5, x - 6.0, y, x + 6.0, y)
      rod(pen, color, 2.5, x, y - 6.0, x, y + 6.0)
    } else {
      disc(pen, color, x, y, 2.0)
    }
  }

  pen.global_alpha = 1
}

pub fn draw_frame(pen: Pen, row: F64, column: F64, color: Str) {
  middle = place(row, (column + 0.5).floor_mod(F64(column_count)) - 0.5)
  pen.begin_path()
  pen.round_rect(
    middle.x - tile_width / 2.0,
    middle.y - band_height / 2.0,
    tile_width,
    band_height,
    12,
  )
  for (stroke, thickness) in [(ink, 4.5), (color, 2.5)] {
    pen.stroke_style = stroke
    pen.line_width = thickness
    pen.stroke()
  }
}
