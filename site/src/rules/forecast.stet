// What will happen if the player does nothing more. The rules have no luck in them, so a forecast
// just plays the turns on a copy of the game.
import ./district { Climate, Facing, Good, Kind }
import ./game { Game, Report }
import ./sky { Spot, column_count }
import ./trade { partners }

// Every band is back where it began after this many turns.
pub const horizon: Int = column_count

pub data Load { good: Good, crates: Int }

// A district lines up with one in another band.
pub data Meeting { id: Int, kind: Kind, gives: List<Load>, gets: List<Load> }

pub type Happening = meets(Meeting) | thrown(toward: Facing, into: Climate)
pub data Event { in_turns: Int, happening: Happening }

pub fn played_out(game: Game) -> Game {
  claim result.outcome() != :playing

  var future = copy game
  while future.outcome() == :playing { _ = future.end_turn() }
  future
}

// What happens to one district, up to the horizon or the end of the game.
pub fn events_for(game: Game, id: Int) -> List<Event> {
  var future = copy game, events = List<Event>()
  for in_turns in 1..=horizon {
    if future.outcome() != :playing { break }
    for happening in happenings(future.end_turn(), id) {
      events.push(Event { in_turns, happening })
    }
  }

  events
}

fn happenings(report: Report, id: Int) -> List<Happening> {
  var found = List<Happening>()
  caught = report.slid.find(id) else return found
  spot = report.blown.find(id) else panic("the storm loses nothing")
  if spot != caught {
    found.push(
      :thrown(
        if spot.row < caught.row { :north } else { :south },
        report.blown.bands[spot.row].climate,
      )
    )
  }

  for other in partners(report.blown, spot) {
    if other.row == spot.row { continue }
    partner = report.blown.at(other) else panic("a partner is a district")
    found.push(:meets(Meeting {
      id: partner.id,
      kind: partner.kind,
      gives: loads(report, spot, other),
      gets: loads(report, other, spot),
    }))
  }

  found
}

// Two docks may pass a crate there and back, so this is what's left once those cancel out.
fn loads(report: Report, from: Spot, to: Spot) -> List<Load> {
  Good.all
    .map(good => Load {
      good,
      crates: count_sent(report, from, to, good) - count_sent(report, to, from, good),
    })
    .filter(load => load.crates > 0)
}

fn count_sent(report: Report, from: Spot, to: Spot, good: Good) -> Int {
  report.crossings.count(it => it.from == from and it.to == to and it.good == good)
}
