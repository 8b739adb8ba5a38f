import ./charters { Charter }
import ./sketch { busy_game }
import ./district { Good }

fn first_harvest_with_farm() -> Game {
  var game = Game(Charter.first_harvest.setup())
  game.play(:moor(Spot { row: 2, column: 8 }, :farm, :north))
  game
}

test "any turn after a win gives the winning turn" {
  future = Future(first_harvest_with_farm())
  expect [0, 13, 14, 15, 30].map(turn => future.on(turn).turn) == [0, 13, 14, 14, 14]
  expect (future.on(20).stars, future.on(20).coins) == (4, 17)
}

test "only the stars that are still to come are marked" {
  future = Future(first_harvest_with_farm())
  expect future.star_turns() == [9, 10, 13, 14]
  expect Future(future.on(9)).star_turns() == [10, 13, 14]
  expect Future(future.ending()).star_turns().is_empty()
}

test "in a busy sky, each turn that's foreseen is the one that's then played" (seed: Int) {
  var game = busy_game(seed), starry = List<Int>()
  future = Future(game)
  while game.outcome() == :playing {
    report = game.end_turn()
    if report.work.any(work => work.deed == :star) { starry.push(game.turn) }
    expect future.on(game.turn) == game
  }

  expect future.ending() == game and future.star_turns() == starry
}

// The sunlit band runs east by one.
test "a tile is traced back from the turn that's shown, round the edge if it has to be" {
  pointed = Spot { row: 2, column: 1 }
  future = Future(Game(Charter.first_harvest.setup()))
  expect [0, 1, 5, 12, 20].map(turn => future.berth(turn, pointed).column) == [1, 0, 8, 1, 5]
  expect Future(first_harvest_with_farm()).berth(20, pointed).column == 11
}

// The farm gains one tile a turn on the storm in the southern band, and loses two in the northern.
test "a district that's thrown there and back has every throw, however far off they are" {
  var game = Game(Charter.far_fields.setup())
  game.play(:moor(Spot { row: 3, column: 4 }, :farm, :north))
  future = Future(game)
  expect future.throws(0, 0).is_empty()
  expect future.throws(0, 1) == [(1, Throw { toward: :south, into: :sunlit })]
  expect future.throws(0, 20).map(((turn, throw)) => (turn, throw.toward))
    == [(1, Facing.south), (2, :north), (8, :south), (19, :north)]
}

test "in a busy sky, what's moored for a later turn is on its tile then, or is said to be thrown" (
  seed: Int,
  pointed: Spot,
  kind: Kind,
  wait: u8,
) {
  var game = busy_game(seed)
  game.play(:end_turn)
  turn = 1 + Int(wait) % game.last_turn
  id = game.moves.size
  game = game.tried(:moor(Future(game).berth(turn, pointed), kind, :north)) else return
  foretold = Future(game).throws(id, turn)
  var seen = List<(Int, Throw)>()
  while game.turn < turn {
    report = game.end_turn()
    caught = report.slid.find(id) else panic("no district is lost")
    if report.blown.at(caught) is none {
      toward = if caught.row == game.storm.row { Facing.south } else { Facing.north }
      into = game.sky.bands[game.storm.across(caught).row].climate
      seen.push((game.turn, Throw { toward, into }))
    }
  }

  expect foretold == seen
  expect game.sky.at(pointed)?.id == id or not seen.is_empty()
}

test "in a busy sky, a turn's shipments are the crates that then cross between bands" (seed: Int) {
  var game = busy_game(seed)
  future = Future(game)
  expect future.shipments(0).is_empty()
  while game.outcome() == :playing {
    var net = Map<(Spot, Spot, Good), Int>()
    for crossing in game.end_turn().crossings {
      if crossing.from.row == crossing.to.row { continue }
      net.get_or_insert((crossing.from, crossing.to, crossing.good), 0) += 1
      net.get_or_insert((crossing.to, crossing.from, crossing.good), 0) -= 1
    }

    shipments = future.shipments(game.turn)
    expect shipments.size == net.count((_, crates) => crates > 0)
    expect Map.of(shipments, it => ((it.from, it.to, it.load.good), it.load.crates))
      == net.filter((_, crates) => crates > 0)
  }
}

test "after a win, they're the winning turn's" {
  var game = Game(Charter.ferry.setup())
  game.play(:moor(Spot { row: 4, column: 3 }, :farm, :north))
  game.play(:moor(Spot { row: 3, column: 6 }, :dock, :north))
  future = Future(game)
  expect not future.shipments(22).is_empty() and future.shipments(30) == future.shipments(22)
}
