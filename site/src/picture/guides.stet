// Marks that help the player to aim.
import browser
import ../rules/district { Kind }
import ../rules/district_forecast { Event }
import ../rules/game { Game }
import ../rules/game_forecast { Shipment }
import ../rules/sky { Sky, Spot, all_spots, column_count }
import ../rules/storm { Storm }
import ./layout { Point, band_height, middle_of, place, tile_width }
import ./pen { Pen, aqua, color_of, cream, disc, ink, line, rod, shape, slab, write }

// Every tile that's free to moor on has a dot, or a plus if this kind of district would work there.
pub fn draw_moorings(pen: Pen, sky: Sky, open: [Spot], kind: Kind) {
  for spot in open {
    band = sky.bands[spot.row]
    (x, y) = (middle_of(spot).x, middle_of(spot).y)
    color = if band.climate == :sunlit { "#8a5a3c" } else { cream }
    pen.global_alpha = 0.6
    if kind.works_in(band.climate) {
      rod(pen, color, 2.5, x - 6.0, y, x + 6.0, y)
      rod(pen, color, 2.5, x, y - 6.0, x, y + 6.0)
    } else {
      disc(pen, color, x, y, 2.0)
    }
  }

  pen.global_alpha = 1
}

pub fn draw_frame(pen: Pen, row: F64, column: F64, color: Str) {
  middle = place(row, (column + 0.5).floor_mod(F64(column_count)) - 0.5)
  pen.begin_path()
  pen.round_rect(
    middle.x - tile_width / 2.0,
    middle.y - band_height / 2.0,
    tile_width,
    band_height,
    12,
  )
  for (stroke, thickness) in [(ink, 4.5), (color, 2.5)] {
    pen.stroke_style = stroke
    pen.line_width = thickness
    pen.stroke()
  }
}

// Each load has a tag on its door, in its good's color and shape, with an arrow for its way.
pub fn draw_shipments(pen: Pen, shipments: [Shipment]) {
  for shipment in shipments {
    (door, good) = (door_of(shipment), shipment.load.good)
    is_shared = shipments.count(other => door_of(other) == door) > 1
    x = door.x + (if not is_shared { 0.0 } else if good == :food { -20.0 } else { 20.0 })
    slab(
      pen,
      color_of(good),
      x - 19.5,
      door.y - 11.0,
      39.0,
      22.0,
      radius: if good == :food { 2.0 } else { 11.0 },
    )
    way = F64(shipment.to.row - shipment.from.row)
    (tip, base) = (door.y + 5.0 * way, door.y - 4.0 * way)
    shape(pen, ink, [(x - 11.0, tip), (x - 14.5, base), (x - 7.5, base)])
    write(pen, ink, 15, "{shipment.load.crates}", x + 6.0, door.y)
  }
}

fn door_of(shipment: Shipment) -> Point {
  place(F64(shipment.from.row + shipment.to.row) / 2.0, F64(shipment.from.column))
}

// Threads lead from a district to each one that it will meet, and to the storm if that will throw
// it. A tag says how many turns off the first time is.
pub fn draw_threads(pen: Pen, game: Game, from: Spot, events: [Event]) {
  var ends = List<(Point, Event)>()
  for coming in events {
    end = match coming.happening {
      :meets(meeting) => door_toward(game.sky.find(meeting.id) else continue, from)
      :thrown(_) => eye_of(game.storm)
    }

    if not ends.any(((earlier, _)) => earlier == end) { ends.push((end, coming)) }
  }

  for (end, _) in ends { draw_thread(pen, middle_of(from), end) }
  for (end, coming) in ends {
    slab(
      pen,
      if coming.happening is :meets(_) { aqua } else { "#ffb4a2" },
      end.x - 22.0,
      end.y - 11.0,
      44.0,
      22.0,
      radius: 11.0,
    )
    write(pen, ink, 15, "in {coming.in_turns}", end.x, end.y)
  }
}

fn eye_of(storm: Storm) -> Point { place(F64(storm.row) + 0.5, F64(storm.column) + 0.5) }

fn door_toward(spot: Spot, other: Spot) -> Point {
  place(F64(spot.row) + (if other.row > spot.row { 0.6 } else { -0.6 }), F64(spot.column))
}

fn draw_thread(pen: Pen, middle: Point, end: Point) {
  start = Point { ..middle, y: middle.y + (end.y - middle.y).sign() * band_height / 2.0 }
  pen.set_line_dash([1.0, 8.0])
  line(pen, ink, 5.5, [start, end])
  line(pen, cream, 3.0, [start, end])
  pen.set_line_dash(List<F64>())
}

// A tag is 44 wide and 22 tall, and only its rim may be covered.
test "wherever the storm and the districts are, no tag covers another's words" (
  storm: Storm,
  from: Spot,
) {
  tags = [eye_of(storm)] + all_spots().map(spot => door_toward(spot, from))
  for index, tag in tags {
    expect 22.0 <= tag.x <= layout.width - 22.0
    expect tags[..index].all(
      other => (tag.x - other.x).abs() > 39.0 or (tag.y - other.y).abs() > 19.0
    )
  }
}
