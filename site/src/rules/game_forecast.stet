// The whole game on each turn from today to its end, if the player only passes.
import ./district { Climate, Facing, Kind }
import ./game { Game, Report }
import ./passing { Load, Throw, loads, passed, throw_onto }
import ./sky { Sky, Spot, all_spots, column_count, have_same_weather }
import ./trade { are_aligned, partners }

// The first day is today, and the last is the one on which the game ends.
pub type Future { days: List<Game> }
  claim @days.size >= 1 and @days[@days.size - 1].outcome() != :playing
  claim every turns in 0..@days.size { passed(@days[0], turns) == @days[turns] }
  claim every turns in 0..@days.size {
    @days[turns].turn == @days[0].turn + turns and @days[turns].last_turn == @days[0].last_turn
  }

pub fn Future.new(today: Game) -> Future {
  claim never panics
  claim result.today() == today
  claim terminates

  var game = copy today, days: List<Game> = [copy today]
  while game.outcome() == :playing {
    invariant days.size >= 1 and days[0] == today and days[days.size - 1] == game
    invariant every turns in 0..days.size { passed(today, turns) == days[turns] }
    invariant every turns in 0..days.size {
      days[turns].turn == today.turn + turns and days[turns].last_turn == today.last_turn
    }

    decreases game.last_turn - game.turn

    _ = game.end_turn()
    days.push(game)
  }

  Future { days }
}

pub fn Future.today(self) -> read Game { @days[0] }

pub fn Future.ending(self) -> read Game {
  claim never panics
  claim result.outcome() != :playing
  claim passed(@today(), result.turn - @today().turn) == result

  @days[@days.size - 1]
}

// The game as this turn would leave it. Any turn after a win gives the winning turn.
pub fn Future.on(self, turn: Int) -> read Game {
  require @today().turn <= turn <= @today().last_turn
  claim never panics
  claim passed(@today(), result.turn - @today().turn) == result
  claim result.turn == turn or result.turn < turn and result.outcome() == :won

  @days[min(turn, @ending().turn) - @today().turn]
}

// The turns to come that would chart a star.
pub fn Future.star_turns(self) -> List<Int> {
  claim never panics
  claim every turn: Int {
    result.has(turn)
      == (@today().turn < turn <= @ending().turn and @on(turn).stars > @on(turn - 1).stars)
  }

  var turns = List<Int>()
  for index in 1..@days.size {
    invariant every turn: Int {
      turns.has(turn)
        == (@today().turn < turn < @today().turn + index and @on(turn).stars > @on(turn - 1).stars)
    }

    if @days[index].stars > @days[index - 1].stars { turns.push(@days[index].turn) }
  }

  turns
}

pub data Shipment { from: Spot, to: Spot, load: Load }

spec fn is_shipped(report: Report, it: Shipment) -> Bool {
  it.from.row != it.to.row
    and are_aligned(report.blown, it.from, it.to)
    and loads(report, it.from, it.to).has(it.load)
}

// What crosses from one band to another on the turn that's shown for `turn`, unless that's today.
pub fn Future.shipments(self, turn: Int) -> List<Shipment> {
  require @today().turn <= turn <= @today().last_turn
  claim never panics
  claim every it: Shipment {
    result.has(it)
      == (@on(turn).turn > @today().turn and is_shipped(@on(@on(turn).turn - 1).next_turn().1, it))
  }

  if @on(turn).turn == @today().turn { return [] }
  shipments_in(@on(@on(turn).turn - 1).next_turn().1)
}

fn shipments_in(report: Report) -> List<Shipment> {
  claim every it: Shipment { result.has(it) == is_shipped(report, it) }

  var found = List<Shipment>()
  for index, from in all_spots() {
    invariant every it: Shipment {
      found.has(it) == (it.from.index() < index and is_shipped(report, it))
    }

    found.append(shipments_from(report, from))
  }

  found
}

fn shipments_from(report: Report, from: Spot) -> List<Shipment> {
  claim every it: Shipment {
    result.has(it) == (it.from == from and is_shipped(report, it))
  }

  var found = List<Shipment>()
  others = partners(report.blown, from)
  for count, to in others {
    invariant every it: Shipment {
      found.has(it) == (it.from == from and others[..count].has(it.to) and is_shipped(report, it))
    }

    if to.row != from.row {
      found.append(loads(report, from, to).map(load => Shipment { from, to, load }))
    }
  }

  found
}

// Sliding for this many turns takes whatever is on `from` to `to`.
spec fn is_carried(sky: Sky, from: Spot, turns: Int, to: Spot) -> Bool {
  to.row == from.row and (from.column + turns * sky.bands[from.row].speed - to.column) % 12 == 0
}

// Today's tile that its band would carry to `spot`, by the turn that's shown for `turn`.
pub fn Future.berth(self, turn: Int, spot: Spot) -> Spot {
  require @today().turn <= turn <= @today().last_turn
  claim never panics
  claim is_carried(@today().sky, result, @on(turn).turn - @today().turn, spot)

  turns = (@on(turn).turn - @today().turn) % column_count
  tiles = turns * @today().sky.bands[spot.row].speed
  Spot { ..spot, column: (spot.column - tiles).floor_mod(column_count) }
}

// The district ends this turn in another band, on this side of the one where it began.
spec fn is_throw(eve: Game, day: Game, id: Int, toward: Facing) -> Bool {
  from = eve.sky.find(id) else return false
  to = day.sky.find(id) else return false
  if toward == :north { to.row < from.row } else { to.row > from.row }
}

spec fn climate_of(day: Game, id: Int) -> Climate? {
  day.sky.find(id).map(spot => day.sky.bands[spot.row].climate)
}

// Each throw of this district, with its turn, up to the turn that's shown for `turn`.
pub fn Future.throws(self, id: Int, turn: Int) -> List<(Int, Throw)> {
  require @today().turn <= turn <= @today().last_turn
  claim never panics
  claim every day: Int {
    every it: Throw {
      result.has((day, it))
        == (@today().turn < day <= @on(turn).turn
          and is_throw(@on(day - 1), @on(day), id, it.toward)
          and it.into == climate_of(@on(day), id))
    }
  }

  var found = List<(Int, Throw)>()
  for index in 1..@on(turn).turn - @today().turn + 1 {
    invariant every day: Int {
      every it: Throw {
        found.has((day, it))
          == (@today().turn < day < @today().turn + index
            and is_throw(@on(day - 1), @on(day), id, it.toward)
            and it.into == climate_of(@on(day), id))
      }
    }

    spot = @days[index].sky.find(id) else continue
    throw = throw_onto(spot, @days[index - 1].sky, @days[index].sky) else continue
    found.push((@days[index].turn, throw))
  }

  found
}

// A turn slides a district one step along its band, unless it ends up in another.
proof fn slides_or_is_thrown(eve: Game, day: Game, spot: Spot, id: Int) {
  require eve.tried(:end_turn) == day and eve.sky.at(spot)?.id == id
  claim have_same_weather(day.sky, eve.sky)
  claim day.sky.at(spot.beside(eve.sky.bands[spot.row].speed))?.id == id
    or is_throw(eve, day, id, :north)
    or is_throw(eve, day, id, :south)

  spec report = eve.next_turn().1
  spec slid = spot.beside(eve.sky.bands[spot.row].speed)
  prove report.slid.at(slid)?.id == id
  prove report.blown.at(slid)?.id == id or report.blown.at(report.storm.across(slid))?.id == id
  prove day.sky.at(slid)?.id == id or day.sky.at(report.storm.across(slid))?.id == id
}

// Until the storm throws it, a district goes where its band carries it.
proof fn rides_its_band(future: Future, id: Int, from: Spot, turns: Int, to: Spot) {
  require 0 <= turns < future.days.size and future.days[0].sky.at(from)?.id == id
  require is_carried(future.days[0].sky, from, turns, to)
  require every index in 1..turns + 1 {
    every toward: Facing {
      not is_throw(future.days[index - 1], future.days[index], id, toward)
    }
  }

  claim have_same_weather(future.days[turns].sky, future.days[0].sky)
  claim future.days[turns].sky.at(to)?.id == id

  if turns > 0 {
    earlier = to.beside(-future.days[0].sky.bands[from.row].speed)
    rides_its_band(future, id, from, turns - 1, earlier)
    slides_or_is_thrown(future.days[turns - 1], future.days[turns], earlier, id)
  }
}

proof fn is_never_thrown(future: Future, id: Int, turn: Int, turns: Int) {
  require 0 <= turns < future.days.size
  require future.today().turn + turns <= turn <= future.today().last_turn
  require future.throws(id, turn).is_empty()
  claim every index in 1..turns + 1 {
    every toward: Facing {
      not is_throw(future.days[index - 1], future.days[index], id, toward)
    }
  }

  prove every index in 1..turns + 1 {
    every toward: Facing {
      not is_throw(future.days[index - 1], future.days[index], id, toward)
    }
  } by {
    spec day = future.days[index].turn
    if climate_of(future.days[index], id) is some(into) {
      prove not future.throws(id, turn).has((day, Throw { toward: :north, into }))
      prove not future.throws(id, turn).has((day, Throw { toward: :south, into }))
    }
  }
}

// The page moors from the view in this way. The district is proved to be on the tile that was
// pointed at, on the turn that was shown, unless it's said to be thrown or the game is won sooner.
pub fn lands_where_pointed(
  game: Game,
  turn: Int,
  pointed: Spot,
  kind: Kind,
  facing: Facing,
) -> Bool {
  require game.turn <= turn <= game.last_turn
  claim result

  unaimed = Future(game)
  shown = unaimed.on(turn).turn
  berth = unaimed.berth(turn, pointed)
  moored = game.tried(:moor(berth, kind, facing)) else return true
  id = moored.sky.at(berth)?.id else return false
  future = Future(moored)
  then = future.on(shown)
  if then.turn < shown { return then.outcome() == :won }
  if not future.throws(id, turn).is_empty() { return true }
  proof is_never_thrown(future, id, turn, shown - game.turn)
  proof rides_its_band(future, id, berth, shown - game.turn, pointed)
  then.sky.at(pointed)?.id == id
}
