// What both forecasts are made of: the game once some turns have been passed, and what a turn does.
// The rules have no luck in them, so a forecast just plays the turns on a copy of the game.
import ./district { Climate, Facing, Good }
import ./game { Game, Report }
import ./sky { Sky, Spot }
import ./trade { Crossing }

// The game once the player has passed this many turns, or none if it's over before then.
pub spec fn passed(game: Game, turns: Int) -> Game? {
  if turns <= 0 { return game }
  earlier = passed(game, turns - 1) else return none
  earlier.tried(:end_turn)
}

pub proof fn stays_over(game: Game, last: Int, turns: Int) {
  require 0 <= last < turns and passed(game, last) is some(over) and over.outcome() != :playing
  claim passed(game, turns) is none

  if turns > last + 1 { stays_over(game, last, turns - 1) }
}

pub data Throw { toward: Facing, into: Climate }

// The throw that brought the district that's on `to`, if one did. The skies are at most a turn
// apart.
pub fn throw_onto(to: Spot, before: Sky, after: Sky) -> Throw? {
  from = try before.find(try after.at(to)?.id)
  if to.row == from.row { return none }
  toward = if to.row < from.row { Facing.north } else { Facing.south }
  Throw { toward, into: after.bands[to.row].climate }
}

pub data Load { good: Good, crates: Int }

spec fn flow(crossing: Crossing, from: Spot, to: Spot, good: Good) -> Int {
  if crossing.good != good or from == to { return 0 }
  if (crossing.from, crossing.to) == (from, to) { return 1 }
  if (crossing.from, crossing.to) == (to, from) { -1 } else { 0 }
}

// Two docks may pass a crate there and back, so this is what's left once those cancel out.
pub fn loads(report: Report, from: Spot, to: Spot) -> List<Load> {
  claim every load: Load {
    result.has(load)
      == (load.crates > 0
        and load.crates == report.crossings.sum(it => flow(it, from, to, load.good)))
  }

  claim result.size <= 2 and (result.size < 2 or result[0].good != result[1].good)

  prove every good: Good {
    report.crossings.sum(it => flow(it, from, to, good))
      == count_sent(report, from, to, good) - count_sent(report, to, from, good)
  }

  Good.all
    .map(good => Load {
      good,
      crates: count_sent(report, from, to, good) - count_sent(report, to, from, good),
    })
    .filter(load => load.crates > 0)
}

fn count_sent(report: Report, from: Spot, to: Spot, good: Good) -> Int {
  report.crossings.count(it => it.from == from and it.to == to and it.good == good)
}
