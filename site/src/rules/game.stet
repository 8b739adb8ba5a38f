// A game in play: the player's moves, and the order of a turn.
import ./district { District, Facing, Good, Kind }
import ./sky { Sky, Spot, have_same_districts, have_same_weather }
import ./storm { Storm }
import ./trade { Crossing, accounts_for, are_fair, is_settled, trade }
import ./work { Work, count_due, have_all_worked, lists_work_due, work }

pub const door_cost = 1
pub const sail_cost = 2

// How a game begins and ends. With no goal, it goes on to its last turn.
pub data Setup { sky: Sky, storm: Storm, coins: Size, goal: Int?, last_turn: Size }

pub type Move =
  | moor(Spot, Kind, Facing)
  | turn_door(Spot)
  | salvage(Spot)
  | hoist_sail(Spot)
  | end_turn

pub type Refusal =
  | game_over
  | out_of_reach
  | taken
  | too_poor
  | nothing_there
  | no_door_to_turn
  | already_hoisted

pub type Outcome = playing | won | out_of_time

// Each stage of a turn, so that the page can play it back and a forecast can look inside it.
pub data Report {
  before: Sky,
  slid: Sky,
  blown: Sky,
  traded: Sky,
  storm: Storm,
  crossings: List<Crossing>,
  work: List<Work>,
}

pub type Game {
  pub readonly sky: Sky,
  pub readonly storm: Storm,
  pub readonly coins: Int,
  pub readonly goal: Int?,
  pub readonly last_turn: Size,
  pub readonly turn: Int = 0,
  pub readonly stars: Int = 0,
  pub readonly moves: List<Move> = [],
}
  claim @coins >= 0
  claim 0 <= @turn <= @last_turn

  // A move earns at most a coin or a star for each tile, so neither count can overflow.
  claim @coins <= (1 << 56) + 60 * @moves.size and 0 <= @stars <= 60 * @turn

  // Forecasts and the pick follow a district by its id.
  claim @sky.has_own_ids(@moves.size)

pub fn Game.new(setup: Setup) -> Game {
  proved require setup.sky.has_own_ids(0)
  claim result.sky == setup.sky and result.storm == setup.storm and result.coins == setup.coins
  claim result.goal == setup.goal and result.last_turn == setup.last_turn
  claim result.turn == 0 and result.stars == 0 and result.moves.is_empty()

  Setup { sky, storm, coins, goal, last_turn } = setup
  Game { sky, storm, coins, goal, last_turn }
}

pub fn Game.outcome(self) -> Outcome {
  // A goal that's reached on the last turn still wins.
  claim (result == :won) == (@goal is some(goal) and @stars >= goal)
  claim (result == :playing) == (result != :won and @turn < @last_turn)

  if @goal is some(goal) and @stars >= goal { return :won }
  if @turn == @last_turn { :out_of_time } else { :playing }
}

pub fn salvage_value(kind: Kind) -> Int { kind.cost / 2 }

// What a move adds to the purse at once, which is negative if it has a price.
spec fn payment_for(sky: Sky, move: Move) -> Int {
  match move {
    :moor(_, kind, _) => -kind.cost
    :turn_door(_) => -1
    :salvage(spot) => (sky.at(spot)?.kind.cost else 0).floor_div(2)
    :hoist_sail(_) => -2
    :end_turn => 0
  }
}

spec fn target_of(move: Move) -> Spot? {
  match move {
    :moor(spot, _, _) | :turn_door(spot) | :salvage(spot) | :hoist_sail(spot) => spot
    :end_turn => none
  }
}

// Whether this is a true reason to refuse the move. Several may be.
spec fn Game.is_barred(self, move: Move, reason: Refusal) -> Bool {
  if reason == :game_over { return @outcome() != :playing }
  spot = target_of(move) else return false
  match reason {
    :out_of_reach => not @sky.bands[spot.row].is_in_reach
    :taken => move is :moor(_, _, _) and @sky.at(spot) is not none
    :nothing_there => move is not :moor(_, _, _) and @sky.at(spot) is none
    :no_door_to_turn => move is :turn_door(_) and @sky.at(spot)?.kind == Kind.dock
    :already_hoisted => move is :hoist_sail(_) and @sky.at(spot)?.has_sail == true
    else => @coins + payment_for(@sky, move) < 0
  }
}

// Why a move isn't allowed, or none if it is.
pub fn Game.refusal(self, move: Move) -> Refusal? {
  claim if result is some(reason) { @is_barred(move, reason) }
  claim if result is none {
    every reason: Refusal { not @is_barred(move, reason) }
  }

  if @outcome() != :playing { return :game_over }
  match move {
    :moor(spot, _, _) | :turn_door(spot) | :salvage(spot) | :hoist_sail(spot)
      if not @sky.bands[spot.row].is_in_reach => :out_of_reach
    :moor(spot, _, _) if @sky.at(spot) is not none => :taken
    :moor(_, kind, _) if @coins < kind.cost => :too_poor
    :turn_door(spot) | :salvage(spot) | :hoist_sail(spot) if @sky.at(spot) is none => :nothing_there
    :turn_door(spot) if @sky.at(spot)?.kind == Kind.dock => :no_door_to_turn
    :turn_door(_) if @coins < door_cost => :too_poor
    :hoist_sail(spot) if @sky.at(spot)?.has_sail == true => :already_hoisted
    :hoist_sail(_) if @coins < sail_cost => :too_poor
    else => none
  }
}

pub fn Game.play(edit self, move: Move) {
  claim never panics
  claim fails == ((old self).refusal(move) is not none)
  claim if fails { identical(self, old self) }
  claim if succeeds and move == :end_turn { self == (old self).next_turn().0 }

  // A move changes its own tile and the purse, and nothing else.
  claim if succeeds and target_of(move) is some(spot) {
    @coins == old @coins + payment_for(old @sky, move)
      and have_same_weather(@sky, old @sky)
      and (every other: Spot { other == spot or @sky.at(other) == (old @sky).at(other) })
      and (@storm, @turn, @stars) == (old @storm, old @turn, old @stars)
  }

  claim @goal == old @goal and @last_turn == old @last_turn
  claim if succeeds { @moves == old @moves + [move] }

  // A new district has no goods or sail, and one whose door is turned keeps all that it has.
  claim if succeeds and move is :moor(spot, kind, facing) {
    @sky.at(spot) is some(moored) and moored == District { id: moored.id, kind, facing }
  }

  claim if succeeds and move is :turn_door(spot) {
    (old @sky).at(spot) is some(was)
      and @sky.at(spot) is some(now)
      and now.facing != was.facing
      and District { ..now, facing: was.facing } == was
  }

  claim if succeeds and move is :salvage(spot) { @sky.at(spot) is none }

  // A sail is never paid for twice.
  claim if succeeds and move is :hoist_sail(spot) {
    (old @sky).at(spot) is some(was)
      and not was.has_sail
      and @sky.at(spot) == District { ..was, has_sail: true }
  }

  // Only a turn can change a band that's out of reach.
  claim if move != :end_turn {
    every spot: Spot {
      (old @sky).bands[spot.row].is_in_reach or @sky.at(spot) == (old @sky).at(spot)
    }
  }

  // Mooring never disturbs a district that's already there.
  claim if move is :moor(_, _, _) {
    every spot: Spot {
      (old @sky).at(spot) is none or @sky.at(spot) == (old @sky).at(spot)
    }
  }

  if @refusal(move) is some(refusal) { fail refusal }
  match move {
    :moor(spot, kind, facing) => {
      // A setup's own districts have negative ids, so the number of the move is a new one.
      @sky.put(spot, District { id: @moves.size, kind, facing })
      @coins -= kind.cost
    }
    :turn_door(spot) => {
      district = @sky.at(spot) else panic("the move was checked")
      @sky.put(spot, District { ..district, facing: district.facing.opposite() })
      @coins -= door_cost
    }
    :salvage(spot) => {
      district = @sky.at(spot) else panic("the move was checked")
      @sky.put(spot, none)
      @coins += salvage_value(district.kind)
    }
    :hoist_sail(spot) => {
      district = @sky.at(spot) else panic("the move was checked")
      @sky.put(spot, District { ..district, has_sail: true })
      @coins -= sail_cost
    }
    :end_turn => {
      _ = @end_turn()
      return
    }
  }

  @moves.push(move)
}

// The game as it would be after a move, or none if that's refused.
pub fn Game.tried(self, move: Move) -> Game? {
  var after = copy self
  after.play(move) catch _ { return none }
  after
}

// What `end_turn` would leave, and what it would report. Claims use this, since they can't edit.
pub fn Game.next_turn(self) -> (Game, Report) {
  require @outcome() == :playing

  var after = copy self
  report = after.end_turn()
  (after, report)
}

// The bands slide, the storm blows, goods cross, and then the districts work.
pub fn Game.end_turn(edit self) -> Report {
  require @outcome() == :playing
  claim never panics
  claim result.before == old @sky and result.slid == result.before.slid()
  claim @storm == (old @storm).drifted() and result.blown == @storm.blow(result.slid)
  claim accounts_for(result.crossings, result.blown, result.traded)
  claim are_fair(result.crossings, result.blown, result.traded) and is_settled(result.traded)
  claim have_same_districts(@sky, result.blown) and have_same_weather(@sky, old @sky)

  // Until the districts go to work, not a crate is lost or made.
  claim every good: Good { result.traded.crates(good) == (old @sky).crates(good) }

  // Each meal pays a coin, and each observatory that can chart a star does.
  claim have_all_worked(result.traded, @sky)
  claim lists_work_due(result.work, result.traded)
  claim @coins == old @coins + count_due(result.traded, :meal)
  claim @stars == old @stars + count_due(result.traded, :star)
  claim @turn == old @turn + 1 and @moves == old @moves + [:end_turn]
  claim @goal == old @goal and @last_turn == old @last_turn and result.storm == @storm

  before = copy @sky
  slid = before.slid()
  @storm = @storm.drifted()
  blown = @storm.blow(slid)
  @sky = blown
  crossings = trade(edit @sky)
  traded = copy @sky
  done = work(edit @sky)
  @coins += done.count(it => it.deed == :meal)
  @stars += done.count(it => it.deed == :star)
  @turn += 1
  @moves.push(:end_turn)
  Report { before, slid, blown, traded, storm: @storm, crossings, work: done }
}

// A turn takes a district's sail just when it throws that district, and never gives it one.
pub proof fn sail_serves_one_throw(game: Game, spot: Spot, was: District) {
  require game.outcome() == :playing and game.sky.at(spot) == was

  spec after = game.next_turn().0.sky
  claim after.find(was.id) is some(now)
    and after.at(now)?.has_sail == (was.has_sail and now.row == spot.row)

  spec report = game.next_turn().1
  spec slid = spot.beside(game.sky.bands[spot.row].speed)
  spec landed = if report.storm.swaps(report.slid, slid.column) {
    report.storm.across(slid)
  } else {
    slid
  }

  prove report.slid.at(slid) == was
  prove report.blown.at(landed) == if landed == slid { was } else { was.without_sail() }
  prove after.at(landed)?.id == was.id
}
