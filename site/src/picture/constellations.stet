// The stars that the observatories chart.
import browser
import random
import ../rules/charters { Charter }
import ../rules/logbook { Voyage }
import ./layout { Point, middle_of }
import ./pen { Pen, cream, disc, glow, line }
import ./pose { Pose }

// `lines` join stars by their places in the list, which is also the order in which they're charted.
pub data Figure { stars: List<Point>, lines: List<(Int, Int)> }

// The stars are in a box that's 100 wide and 40 tall.
table outline(charter: Charter) -> (List<(Int, Int)>, List<(Int, Int)>) {
  :first_harvest => ([(14, 34), (52, 2), (74, 10), (66, 30)], [(0, 1), (1, 2), (2, 3), (3, 0), (1, 3)])
  :two_doors     => ([(6, 4), (46, 14), (54, 36), (78, 36), (86, 12)], [(0, 1), (1, 2), (2, 3), (3, 4), (4, 1)])
  :ferry         => ([(8, 8), (30, 2), (34, 20), (56, 14), (84, 26), (54, 40)], [(0, 1), (1, 2), (2, 3), (3, 4), (4, 2), (3, 5)])
  :heavy_weather => ([(10, 20), (26, 20), (26, 6), (26, 34), (84, 20), (68, 0), (68, 40)], [(0, 1), (1, 2), (1, 3), (1, 4), (4, 5), (4, 6)])
  :long_throw    => ([(14, 4), (50, 0), (38, 14), (62, 14), (60, 40), (40, 40)], [(0, 1), (1, 2), (1, 3), (2, 3), (3, 4), (4, 5), (5, 2)])
  :far_fields    => ([(2, 22), (14, 6), (44, 6), (78, 22), (90, 4), (100, 26), (52, 38), (16, 36)], [(0, 1), (1, 2), (2, 3), (3, 4), (4, 5), (5, 3), (3, 6), (6, 7), (7, 0)])
  :great_survey  => ([(14, 38), (2, 8), (20, 24), (26, 4), (38, 22), (50, 0), (62, 22), (74, 4), (80, 24), (98, 8), (86, 38), (50, 40)], [(0, 1), (1, 2), (2, 3), (3, 4), (4, 5), (5, 6), (6, 7), (7, 8), (8, 9), (9, 10), (10, 11), (11, 0)])
}

// The open sky has no set figure, so it gets as many stars as have been charted.
pub fn figure_of(voyage: Voyage, charted: Int) -> Figure {
  :charter(charter) = voyage else return wandering_figure(charted)
  (stars, lines) = outline(charter)
  Figure {
    stars: stars.map(((x, y)) => Point { x: 700.0 + 2.5 * F64(x), y: 22.0 + 2.2 * F64(y) }),
    lines,
  }
}

// The stars come in chains of five, at places that are spread along the sky.
fn wandering_figure(charted: Int) -> Figure {
  var rng = random.new(11), figure = Figure { stars: [], lines: [] }
  for index in 0..charted {
    (chain, link) = (index / 5, index % 5)
    left = 310.0 + 620.0 * (0.7 + 0.618 * F64(chain)).floor_mod(1.0)
    top = 14.0 + 46.0 * F64(chain % 2)
    figure.stars.push(Point {
      x: left + 22.0 * F64(link) + 10.0 * rng.float(),
      y: top + 40.0 * rng.float(),
    })

    if link > 0 { figure.lines.push((index - 1, index)) }
  }

  figure
}

pub fn draw_figure(pen: Pen, figure: Figure, charted: Int, seconds: F64) {
  for (from, to) in figure.lines {
    color = if max(from, to) < charted {
      "rgb(255 209 102 / 0.8)"
    } else {
      "rgb(190 185 255 / 0.2)"
    }

    line(pen, color, 1.4, [figure.stars[from], figure.stars[to]])
  }

  // Stars are drawn smaller as the sky fills up.
  size = (10.0 - F64(charted) / 12.0).clamp(4.0, 9.0)
  for index, star in figure.stars {
    if index < charted {
      draw_star(pen, star, size + (2.0 * seconds + F64(index)).sin())
    } else {
      disc(pen, "#8f88c4", star.x, star.y, 4.2)
      disc(pen, "#16123a", star.x, star.y, 2.8)
    }
  }
}

// A new star rises from its observatory to its place, after those that are already `charted`.
pub fn draw_rising_stars(pen: Pen, figure: Figure, charted: Int, pose: Pose) {
  for index, work in pose.work.filter(work => work.deed == :star) {
    to = figure.stars.get(charted + index) else return
    from = middle_of(work.spot)
    head = from.toward(to, pose.work_progress.sqrt())
    line(pen, "rgb(255 226 150 / 0.6)", 3.0, [from.toward(to, pose.work_progress), head])
    draw_star(pen, head, 13.0)
  }
}

fn draw_star(pen: Pen, at: Point, size: F64) {
  glow(pen, "255 209 102", at.x, at.y, 2.2 * size, 0.55)
  pen.begin_path()
  pen.move_to(at.x, at.y - size)
  for (across, down) in [(size, 0.0), (0.0, size), (-size, 0.0), (0.0, -size)] {
    pen.quadratic_curve_to(at.x, at.y, at.x + across, at.y + down)
  }

  pen.fill_style = cream
  pen.fill()
}

test "each constellation has as many stars as its charter asks for" {
  expect Charter.all.all(charter => figure_of(:charter(charter), 0).stars.size == charter.stars)
}
