import ./game { Setup }
import ./game_forecast { Future }
import ./sketch { busy_game, sketch }
import ./sky { Row }
import ./storm { Storm }

// The bands run at 1, -1, 2, -3 and 3.
fn game_on(lines: [Str], storm_row: Int = 3, last_turn: Size = 30) -> Game {
  Game(Setup {
    sky: sketch(lines),
    storm: Storm { row: storm_row, column: 4 },
    coins: 0,
    goal: none,
    last_turn,
  })
}

fn events_at(game: Game, row: Int, column: Int) -> List<Event> {
  events_for(game, game.sky.at(Spot { row, column })?.id else panic("there's no district there"))
}

test "a farm meets a home every six turns, with what it has grown by then" {
  events = events_at(game_on(["f", "....H"]), 0, 0)
  expect events.map(event => event.in_turns) == [2, 8]
  expect events[0].happening is :meets(first) and first.gives == [Load { good: :food, crates: 2 }]
  expect events[1].happening is :meets(second) and second.gives == [Load { good: :food, crates: 6 }]
}

test "a neighbor on the same raft isn't news, and nor is one that never lines up" {
  expect events_at(game_on(["fD", "...H"]), 0, 0).is_empty()
}

test "the storm's throws are foreseen, there and back" {
  events = events_at(game_on(["..D"], storm_row: 0), 0, 2)
  expect events
    == [Event { in_turns: 2, happening: :thrown(Throw { toward: :south, into: :sheltered }) }]
  back = events_at(game_on(["", "......D"], storm_row: 0), 1, 6)
  expect back == [
    Event { in_turns: 1, happening: :thrown(Throw { toward: :north, into: :sunlit }) },
    Event { in_turns: 12, happening: :thrown(Throw { toward: :south, into: :sheltered }) },
  ]
}

test "nothing is foreseen after the last turn" {
  expect events_at(game_on(["f", "....H"], last_turn: 7), 0, 0).size == 1
}

// What a player who watched one district through a turn would note, in the order that it happens.
// It's worked out from the skies before and after the turn, and from each crate's trip.
fn watched(before: Game, after: Game, crossings: [Crossing], id: Int) -> List<Happening> {
  was = before.sky.find(id) else panic("the district was there")
  spot = after.sky.find(id) else panic("the district was lost")
  var seen = List<Happening>()
  if spot.row != was.row {
    seen.push(:thrown(Throw {
      toward: if spot.row < was.row { :north } else { :south },
      into: after.sky.bands[spot.row].climate,
    }))
  }

  for (side, step) in [(Facing.north, -1), (Facing.south, 1)] {
    other = Spot { ..spot, row: Row.of(spot.row + step) else continue }
    partner = after.sky.at(other) else continue
    if after.sky.at(spot)?.has_door(side) != true or not partner.has_door(side.opposite()) {
      continue
    }

    var meeting = Meeting { id: partner.id, kind: partner.kind, gives: [], gets: [] }
    for good in Good.all {
      var given = 0
      for crossing in crossings {
        if (crossing.from, crossing.to, crossing.good) == (spot, other, good) { given += 1 }
        if (crossing.from, crossing.to, crossing.good) == (other, spot, good) { given -= 1 }
      }

      if given > 0 { meeting.gives.push(Load { good, crates: given }) }
      if given < 0 { meeting.gets.push(Load { good, crates: -given }) }
    }

    seen.push(:meets(meeting))
  }

  seen
}

test "in a busy sky, a forecast lists what's then seen, once each and in order" (
  seed: Int,
  pick: u8,
) {
  start = busy_game(seed)
  ids = start.sky.bands.flat_map(band => band.tiles.filter_map(tile => tile?.id))
  id = ids[pick % ids.size]
  var game = copy start, seen = List<Event>()
  while game.outcome() == :playing {
    before = copy game
    game.play(:end_turn)
    if game.turn > 12 { continue }
    for happening in watched(before, game, before.next_turn().1.crossings, id) {
      seen.push(Event { in_turns: game.turn, happening })
    }
  }

  expect events_for(start, id) == seen
  expect Future(start).ending() == game
}
