// A game's turns from today to its end, if the player only passes.
import ./district { Facing }
import ./forecast { Load, loads, passed }
import ./game { Game }
import ./sky { Spot, all_spots, column_count }
import ./trade { partners }

// The first day is today, and the last is the one on which the game ends.
pub type Future { days: List<Game> }
  claim @days.size >= 1 and @days[@days.size - 1].outcome() != :playing
  claim every turns in 0..@days.size { passed(@days[0], turns) == @days[turns] }
  claim every turns in 0..@days.size {
    @days[turns].turn == @days[0].turn + turns and @days[turns].last_turn == @days[0].last_turn
  }

pub fn Future.new(today: Game) -> Future {
  claim never panics
  claim result.today() == today
  claim terminates

  var game = copy today, days: List<Game> = [copy today]
  while game.outcome() == :playing {
    invariant days.size >= 1 and days[0] == today and days[days.size - 1] == game
    invariant every turns in 0..days.size { passed(today, turns) == days[turns] }
    invariant every turns in 0..days.size {
      days[turns].turn == today.turn + turns and days[turns].last_turn == today.last_turn
    }

    decreases game.last_turn - game.turn

    _ = game.end_turn()
    days.push(game)
  }

  Future { days }
}

pub fn Future.today(self) -> read Game { @days[0] }

pub fn Future.ending(self) -> read Game {
  claim never panics
  claim result.outcome() != :playing
  claim passed(@today(), result.turn - @today().turn) == result

  @days[@days.size - 1]
}

// The game as this turn would leave it. Any turn after a win gives the winning turn.
pub fn Future.on(self, turn: Int) -> read Game {
  require @today().turn <= turn <= @today().last_turn
  claim never panics
  claim passed(@today(), result.turn - @today().turn) == result
  claim result.turn == turn or result.turn < turn and result.outcome() == :won

  @days[min(turn, @ending().turn) - @today().turn]
}

// The turns to come that would chart a star.
pub fn Future.star_turns(self) -> List<Int> {
  claim never panics
  claim every turn: Int {
    result.has(turn)
      == (@today().turn < turn <= @ending().turn and @on(turn).stars > @on(turn - 1).stars)
  }

  var turns = List<Int>()
  for index in 1..@days.size {
    invariant every turn: Int {
      turns.has(turn)
        == (@today().turn < turn < @today().turn + index and @on(turn).stars > @on(turn - 1).stars)
    }

    if @days[index].stars > @days[index - 1].stars { turns.push(@days[index].turn) }
  }

  turns
}

pub data Shipment { from: Spot, to: Spot, load: Load }

// What crosses from one band to another on the turn that's shown for `turn`, unless that's today.
pub fn Future.shipments(self, turn: Int) -> List<Shipment> {
  require @today().turn <= turn <= @today().last_turn

  if @on(turn).turn == @today().turn { return [] }
  (_, report) = @on(@on(turn).turn - 1).next_turn()
  all_spots()
    .flat_map(
      from => partners(report.blown, from)
        .filter(to => to.row != from.row)
        .flat_map(to => loads(report, from, to).map(load => Shipment { from, to, load }))
    )
}

// Today's tile that its band would carry to `spot`, by the turn that's shown for `turn`.
pub fn Future.berth(self, turn: Int, spot: Spot) -> Spot {
  require @today().turn <= turn <= @today().last_turn

  turns = (@on(turn).turn - @today().turn) % column_count
  tiles = turns * @today().sky.bands[spot.row].speed
  Spot { ..spot, column: (spot.column - tiles).floor_mod(column_count) }
}

pub data Throw { turn: Int, toward: Facing }

// Each time that the storm throws this district, up to the turn that's shown for `turn`.
pub fn Future.throws(self, id: Int, turn: Int) -> List<Throw> {
  require @today().turn <= turn <= @today().last_turn

  var found = List<Throw>()
  for index in 1..@on(turn).turn - @today().turn + 1 {
    from = @days[index - 1].sky.find(id) else continue
    to = @days[index].sky.find(id) else continue
    if to.row == from.row { continue }
    found.push(Throw {
      turn: @days[index].turn,
      toward: if to.row < from.row { :north } else { :south },
    })
  }

  found
}
