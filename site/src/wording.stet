// The game's state, put into words.
import ./rules/charters { Charter }
import ./rules/district { District, Good, Kind, capacity }
import ./rules/district_forecast { Happening }
import ./rules/game { Game, Move, Refusal }
import ./rules/game_forecast { Shipment }
import ./rules/passing { Load, Throw }
import ./rules/shortfall { Shortfall }
import ./rules/sky { Sky, Spot, all_spots, east_of }
import ./rules/storm { Storm }

pub table brief(charter: Charter) -> Str {
  :first_harvest => "These homes grind lenses for the observatory, but they're hungry. Moor a farm in the sunlit band, with its door north. Then let the turns pass."
  :two_doors     => "Food comes from the north, and lenses must go south. A home has one door, but a dock has two, and neighbors on a raft share."
  :ferry         => "A squall lies between the homes and the sunlight. Nothing works there but a dock, which can carry food across."
  :heavy_weather => "Build a town from nothing. The storm throws any raft of one or two into the next band, but three together are too heavy without a sail."
  :long_throw    => "The clear band is out of reach. Moor an observatory where the storm will throw it there, and mind that it isn't thrown back too soon."
  :far_fields    => "The only sunlight is out of reach, and this storm drifts east. Have it throw your farms there. Rafts that land side by side join up."
  :great_survey  => "An empty planet, a wandering storm, and a clear band far beyond the squall. Use all that you've learned."
}

pub table refusal(reason: Refusal) -> Str {
  :game_over       => "This game is over."
  :out_of_reach    => "That band is out of reach. Only the storm can put a raft there, or take one away."
  :taken           => "There's a district there already."
  :too_poor        => "You don't have enough coins. A home pays one for each meal."
  :nothing_there   => "There's no district there."
  :no_door_to_turn => "A dock has a door on both sides already."
  :already_hoisted => "It has a sail already."
}

// The view may have room or coins that today hasn't.
pub fn refusal_today(move: Move, reason: Refusal) -> Text {
  match (move, reason) {
    (:moor(spot, _, _), :taken) => "Today there's still a district in {place(spot)}."
    (_, :too_poor) => "You don't have enough coins today. A home pays one for each meal."
    else => refusal(reason)
  }
}

pub fn throws(all: [(Int, Throw)]) -> Text {
  ways = all.map(((turn, throw)) => "{throw.toward.name} on turn {turn}")
  "The storm throws it {ways.join(", then ")}."
}

pub table purpose(kind: Kind) -> Str {
  :farm        => "Grows 2 food a turn in a sunlit band."
  :home        => "Turns 1 food into a lens and a coin each turn, in a sheltered band."
  :dock        => "Holds goods and passes them on, in any band."
  :observatory => "Turns 3 lenses into a star each turn, in a clear band."
}

pub fn one(kind: Kind) -> Text {
  "{if kind == :observatory { "an" } else { "a" }} {kind.name}"
}

pub fn place(spot: Spot) -> Text { "band {spot.row + 1}, tile {spot.column + 1}" }

pub fn drift(storm: Storm) -> Text {
  if storm.drift == 0 { return "The storm stays where it is." }
  "The storm drifts {storm.drift.abs().with_noun("tile", "tiles")} {if storm.drift > 0 { "east" } else { "west" }} each turn."
}

pub fn doors(district: District) -> Text {
  if district.kind == :dock { "doors north and south" } else { "door {district.facing.name}" }
}

pub fn stores(district: District) -> List<Text> {
  Good.all
    .filter(good => capacity(district.kind, good) > 0)
    .map(good => "{district.stock(good)} of {capacity(district.kind, good)} {good.label}")
}

fn district_in(district: District, spot: Spot) -> Text {
  "{district.kind.label}{if district.has_sail { " with a sail" } else { "" }} in {place(spot)}"
}

// The whole picture, for someone who can't see it.
pub fn sky(shown: Sky) -> Text {
  districts = all_spots().filter_map(spot => "{district_in(try shown.at(spot), spot)}.")
  if districts.is_empty() { "An empty sky." } else { districts.join(" ") }
}

// The same for a later turn, with its stores, its storm and the goods that cross between bands.
pub fn later_sky(shown: Game, shipments: [Shipment]) -> Text {
  districts = all_spots().filter_map(spot => {
    district = try shown.sky.at(spot)
    stock =
      Good.all.map(good => Load { good, crates: district.stock(good) }).filter(it => it.crates > 0)
    "{district_in(district, spot)}{loads(", with ", stock)}."
  })

  trips = shipments.map(it => "Crossing from {place(it.from)} to {place(it.to)}: {load(it.load)}.")
  (["Looking ahead to turn {shown.turn}."] + districts + [storm_place(shown.storm)] + trips).join(
    " "
  )
}

fn storm_place(storm: Storm) -> Text {
  tiles = "{storm.column + 1} and {east_of(storm.column, 1) + 1}"
  "The storm covers tiles {tiles} of bands {storm.row + 1} and {storm.row + 2}."
}

pub fn tally(shown: Game) -> Text {
  charted = if shown.goal is some(goal) {
    "{min(shown.stars, goal)} of {stars(goal)}"
  } else {
    stars(shown.stars)
  }

  "{charted}, {shown.coins.with_noun("coin", "coins")}"
}

// How the game would be over by the `chosen` turn, if it would.
pub fn close(shown: Game, chosen: Int) -> Text? {
  match shown.outcome() {
    :playing => none
    :won if shown.turn < chosen => "Won, so turn {chosen} never comes"
    :won => "Won on this turn"
    :out_of_time => "Time runs out on this turn"
  }
}

pub fn happening(coming: Happening) -> Text {
  match coming {
    :thrown(throw) => "The storm throws it {throw.toward.name}, into a {throw.into.label} band"
    :meets(meeting) => "Meets {one(meeting.kind)}"
      + loads(", gives ", meeting.gives)
      + loads(", gets ", meeting.gets)
  }
}

fn loads(lead: Str, all: [Load]) -> Text {
  if all.is_empty() { "" } else { lead + all.map(load).join(" and ") }
}

fn load(one_load: Load) -> Text {
  if one_load.good == :food {
    "{one_load.crates} food"
  } else {
    one_load.crates.with_noun("lens", "lenses")
  }
}

pub fn stars(count: Int) -> Text { count.with_noun("star", "stars") }

// `ending` is a game that has been played out.
pub fn outlook(ending: Game) -> Text {
  if ending.outcome() == :won { return "you finish on turn {ending.turn}" }
  if ending.goal is none { return "you end with {stars(ending.stars)}" }
  if ending.stars == 0 { "no stars get charted" } else { "time runs out at {stars(ending.stars)}" }
}

pub table shortfall(reason: Shortfall) -> Str {
  :no_food        => "no food is grown"
  :no_meal        => "no home gets to eat"
  :no_delivery    => "no lens reaches an observatory"
  :too_few_lenses => "no observatory gathers three lenses in a clear band"
}
