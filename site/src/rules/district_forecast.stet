// What happens to one district in the next twelve turns if the player only passes: who it meets,
// and when it's thrown.
import ./district { Climate, Facing, Good, Kind }
import ./game { Game, Report }
import ./passing { Load, Throw, loads, passed, stays_over, throw_onto }
import ./sky { Sky, Spot, column_count }
import ./storm { keeps_everyone }
import ./trade { Crossing, are_aligned, partners }

// Every band is back where it began after this many turns.
pub const horizon: Int = column_count

// A district lines up with one in another band.
pub data Meeting { id: Int, kind: Kind, gives: List<Load>, gets: List<Load> }

pub type Happening = meets(Meeting) | thrown(Throw)
pub data Event { in_turns: Int, happening: Happening }

// The turn that's `in_turns` away is played, and this happens to the district in it.
spec fn comes_true(game: Game, id: Int, event: Event) -> Bool {
  eve = passed(game, event.in_turns - 1) else return false
  eve.outcome() == :playing and happens(eve.next_turn().1, id, event.happening)
}

spec fn happens(report: Report, id: Int, happening: Happening) -> Bool {
  opaque

  any spot: Spot {
    report.blown.at(spot)?.id == id and happens_at(report, spot, happening)
  }
}

// This happened to the district that the storm left on `spot`.
spec fn happens_at(report: Report, spot: Spot, happening: Happening) -> Bool {
  match happening {
    :thrown(throw) => throw.into == report.blown.bands[spot.row].climate and any from: Spot {
      report.slid.at(from)?.without_sail() == report.blown.at(spot)
        and from.column == spot.column
        and from.row == spot.row + if throw.toward == :north { 1 } else { -1 }
    }
    :meets(meeting) => any other: Spot {
      are_aligned(report.blown, spot, other) and is_meeting(report, spot, other, meeting)
    }
  }
}

spec fn is_meeting(report: Report, spot: Spot, other: Spot, meeting: Meeting) -> Bool {
  other.row != spot.row
    and report.blown.at(other) is some(partner)
    and (meeting.id, meeting.kind) == (partner.id, partner.kind)
    and meeting.gives == loads(report, spot, other)
    and meeting.gets == loads(report, other, spot)
}

// What happens to one district, up to the horizon or the end of the game.
pub fn events_for(game: Game, id: Int) -> List<Event> {
  claim never panics
  claim every event: Event {
    result.has(event) == (1 <= event.in_turns <= 12 and comes_true(game, id, event))
  }

  var future = copy game, events = List<Event>()
  for in_turns in 1..horizon + 1 {
    invariant passed(game, in_turns - 1) == future
    invariant every event: Event {
      events.has(event) == (1 <= event.in_turns < in_turns and comes_true(game, id, event))
    }

    if future.outcome() != :playing {
      prove every turns: Int {
        if turns >= in_turns { passed(game, turns) is none }
      } by {
        stays_over(game, in_turns - 1, turns)
      }

      break
    }

    spec earlier = events
    report = future.end_turn()
    found = happenings(report, id)
    for count, happening in found {
      invariant every event: Event {
        events.has(event)
          == (earlier.has(event)
            or event.in_turns == in_turns and found[..count].has(event.happening))
      }

      events.push(Event { in_turns, happening })
    }
  }

  events
}

fn happenings(report: Report, id: Int) -> List<Happening> {
  proved require report.slid.has_own_ids(Int.max_value())
  proved require report.blown == report.storm.blow(report.slid)
  claim every happening: Happening { result.has(happening) == happens(report, id, happening) }

  proof keeps_everyone(report.storm, report.slid, id)
  spot = report.blown.find(id) else return []
  met = meetings(report, spot)
  throw = throw_onto(spot, report.slid, report.blown) else return met
  [Happening.thrown(throw)] + met
}

fn meetings(report: Report, spot: Spot) -> List<Happening> {
  claim every happening: Happening {
    result.has(happening) == (happening is :meets(_) and happens_at(report, spot, happening))
  }

  var found = List<Happening>()
  others = partners(report.blown, spot)
  for count, other in others {
    invariant every happening: Happening {
      found.has(happening)
        == (happening is :meets(meeting)
          and any met in others[..count] { is_meeting(report, spot, met, meeting) })
    }

    if other.row == spot.row { continue }
    partner = report.blown.at(other) else panic("a partner is a district")
    found.push(:meets(Meeting {
      id: partner.id,
      kind: partner.kind,
      gives: loads(report, spot, other),
      gets: loads(report, other, spot),
    }))
  }

  found
}
