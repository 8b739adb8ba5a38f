// How goods cross from one district to another.
import ./district { District, Good, Kind, capacity }
import ./sky { Sky, Spot, all_spots, have_same_districts, row_count }

// Goods go from those who make them, through docks, to those who use them. This is how far along
// that road a kind of district is. One that has nothing to do with a good has no room for it.
table stage(kind: Kind, good: Good) -> Int {
  :farm | :food   => 0
  :home | :lenses => 0
  :dock | _       => 1
  _     | _       => 2
}

// Goods go from their maker, through docks, to their user, and never back.
spec fn is_onward(giver: Kind, taker: Kind, good: Good) -> Bool {
  (maker, user) = if good == :food { (Kind.farm, Kind.home) } else { (Kind.home, Kind.observatory) }
  giver == maker and (taker == :dock or taker == user) or giver == :dock and taker == user
}

// Districts of one kind share, until neither has two crates more than the other.
fn would_take(taker: District, giver: District, good: Good) -> Bool {
  claim result
    == (giver.stock(good) > 0
      and taker.stock(good) < capacity(taker.kind, good)
      and (is_onward(giver.kind, taker.kind, good)
        or giver.kind == taker.kind and giver.stock(good) - taker.stock(good) > 1))

  // A hungry home is never refused by a farm or a dock that has food.
  claim if good == :food
      and taker.kind == :home
      and taker.food == 0
      and giver.kind is :farm | :dock {
    result == (giver.food > 0)
  }

  if giver.stock(good) == 0 or taker.room_for(good) == 0 { return false }
  if giver.kind == taker.kind { return giver.stock(good) >= taker.stock(good) + 2 }
  stage(giver.kind, good) < stage(taker.kind, good)
}

// Two districts are side by side in a band, or else one is straight above the other, and each has
// a door on the side between them.
pub spec fn are_aligned(sky: Sky, a: Spot, b: Spot) -> Bool {
  first = sky.at(a) else return false
  second = sky.at(b) else return false
  if a.row == b.row { return (a.column - b.column).abs() is 1 | 11 }
  a.column == b.column
    and (b.row == a.row + 1 and first.has_door(:south) and second.has_door(:north)
      or b.row == a.row - 1 and first.has_door(:north) and second.has_door(:south))
}

// The districts whose doors line up with this one's. Those in other bands come first, so they win
// a tie, since they're about to slide away.
pub fn partners(sky: Sky, spot: Spot) -> List<Spot> {
  claim every other: Spot { result.has(other) == are_aligned(sky, spot, other) }
  claim every later in 0..result.size {
    every earlier in 0..later {
      tie_rank(spot, result[earlier]) < tie_rank(spot, result[later])
    }
  }

  var found = List<Spot>()
  here = sky.at(spot) else return found
  if spot.row > 0 and here.has_door(:north) {
    above = Spot { ..spot, row: spot.row - 1 }
    if sky.at(above) is some(there) and there.has_door(:south) { found.push(above) }
  }

  if spot.row < row_count - 1 and here.has_door(:south) {
    below = Spot { ..spot, row: spot.row + 1 }
    if sky.at(below) is some(there) and there.has_door(:north) { found.push(below) }
  }

  if sky.at(spot.beside(-1)) is not none { found.push(spot.beside(-1)) }
  if sky.at(spot.beside(1)) is not none { found.push(spot.beside(1)) }
  found
}

fn stock_at(sky: Sky, spot: Spot, good: Good) -> Int { sky.at(spot)?.stock(good) else 0 }

fn is_wanted(sky: Sky, from: Spot, to: Spot, good: Good) -> Bool {
  giver = sky.at(from) else return false
  taker = sky.at(to) else return false
  would_take(taker, giver, good)
}

spec fn may_cross(sky: Sky, from: Spot, to: Spot, good: Good) -> Bool {
  are_aligned(sky, from, to) and is_wanted(sky, from, to, good)
}

// A tie goes north, south, west and then east.
spec fn tie_rank(from: Spot, to: Spot) -> Int {
  if to.row < from.row { return 0 }
  if to.row > from.row { return 1 }
  if from.column - to.column is 1 | -11 { 2 } else { 3 }
}

// Nobody else who could have this crate has less of the good in store, or wins a tie for it.
spec fn is_first_in_line(sky: Sky, from: Spot, to: Spot, good: Good) -> Bool {
  may_cross(sky, from, to, good) and every other: Spot {
    if may_cross(sky, from, other, good) {
      stock_at(sky, to, good) < stock_at(sky, other, good)
        or stock_at(sky, to, good) == stock_at(sky, other, good)
          and tie_rank(from, to) <= tie_rank(from, other)
    }
  }
}

fn neediest(sky: Sky, from: Spot, good: Good) -> Spot? {
  claim if result is some(to) { is_first_in_line(sky, from, to, good) }
  claim if result is none {
    every to: Spot { not may_cross(sky, from, to, good) }
  }

  partners(sky, from)
    .filter(to => is_wanted(sky, from, to, good))
    .min_by(to => stock_at(sky, to, good))
}

// This falls with every crate that crosses, since the crate either goes further along its road or
// evens out two stores. That's why trade comes to an end.
spec fn unrest(sky: Sky) -> Int {
  claim result >= 0

  sky.bands.sum(band => band.tiles.sum(unrest_of))
}

spec fn unrest_of(tile: District?) -> Int {
  opaque

  claim result >= 0

  unrest_in(tile, :food) + unrest_in(tile, :lenses)
}

spec fn unrest_in(tile: District?, good: Good) -> Int {
  claim result >= 0

  district = tile else return 0
  crates = district.stock(good)
  crates * crates + 20 * (2 - stage(district.kind, good)) * crates
}

// Every crate that moves is moved here, so every caller has to prove that it goes to the right
// district.
fn hand_over(edit sky: Sky, crossing: Crossing) {
  proved require is_first_in_line(sky, crossing.from, crossing.to, crossing.good)
  claim is_crossed(old sky, crossing, sky)
  claim unrest(sky) < unrest(old sky)
  claim every good: Good { sky.crates(good) == (old sky).crates(good) }

  Crossing { from, to, good, .. } = crossing
  giver = sky.at(from) else panic("a crate can only leave a district")
  taker = sky.at(to) else panic("a crate can only go to a district")
  proof crossing_calms(giver, taker, good)
  restock(edit sky, from, giver.with_more(good, -1))
  restock(edit sky, to, taker.with_more(good, 1))
}

fn restock(edit sky: Sky, spot: Spot, district: District) {
  claim unrest(sky) == unrest(old sky) - unrest_of((old sky).at(spot)) + unrest_of(district)

  sky.put(spot, district)
}

proof fn crossing_calms(giver: District, taker: District, good: Good) {
  require would_take(taker, giver, good)
  claim unrest_of(giver.with_more(good, -1)) + unrest_of(taker.with_more(good, 1))
    < unrest_of(giver) + unrest_of(taker)
}

// One crate's trip through one pair of doors. Each district sends at most one crate of each good
// in a wave.
pub data Crossing { from: Spot, to: Spot, good: Good, wave: Int }

pub spec fn Crossing.change_at(self, spot: Spot, good: Good) -> Int {
  if good != @good { 0 } else if spot == @to { 1 } else if spot == @from { -1 } else { 0 }
}

// These crossings were all through aligned doors, and they explain every change to a store.
pub spec fn accounts_for(crossings: [Crossing], before: Sky, after: Sky) -> Bool {
  have_same_districts(before, after)
    and (every crossing in crossings { are_aligned(before, crossing.from, crossing.to) })
    and every spot: Spot {
      every good: Good {
        stock_at(after, spot, good)
          == stock_at(before, spot, good)
            + crossings.sum(crossing => crossing.change_at(spot, good))
      }
    }
}

// This district has nobody to send the good to.
spec fn is_spent(sky: Sky, from: Spot, good: Good) -> Bool {
  every to: Spot { not may_cross(sky, from, to, good) }
}

// Nothing more can cross.
pub spec fn is_settled(sky: Sky) -> Bool {
  every from: Spot { is_spent(sky, from, :food) and is_spent(sky, from, :lenses) }
}

// Districts send in reading order, and each sends food before lenses.
spec fn place_in_wave(from: Spot, good: Good) -> Int {
  24 * from.row + 2 * from.column + if good == :food { 0 } else { 1 }
}

// Nobody had a crate to send between the last of these crossings and `place`, going round and
// round. The first wave begins in the northwest.
spec fn skips_nobody(sky: Sky, earlier: [Crossing], place: Int) -> Bool {
  previous = if earlier.last() is some(last) { place_in_wave(last.from, last.good) } else { 119 }
  every from: Spot {
    every good: Good {
      other = place_in_wave(from, good)
      is_between = if previous < place {
        previous < other < place
      } else {
        previous < other or other < place
      }

      if is_between { is_spent(sky, from, good) }
    }
  }
}

// One crate crosses, and nothing else changes.
spec fn is_crossed(before: Sky, crossing: Crossing, after: Sky) -> Bool {
  have_same_districts(before, after) and every spot: Spot {
    every good: Good {
      stock_at(after, spot, good) == stock_at(before, spot, good) + crossing.change_at(spot, good)
    }
  }
}

// These crossings, one at a time, lead from `before` to `after`. As the stores stood `then`, each
// came from the next district that had a crate to send, and went to whoever was first in line.
pub spec fn are_fair(crossings: [Crossing], before: Sky, after: Sky) -> Bool {
  last = crossings.last() else return after == before
  earlier = crossings[..crossings.size - 1]
  any then: Sky {
    are_fair(earlier, before, then)
      and skips_nobody(then, earlier, place_in_wave(last.from, last.good))
      and is_first_in_line(then, last.from, last.to, last.good)
      and is_crossed(then, last, after)
  }
}

proof fn fair_is_accounted_for(crossings: [Crossing], before: Sky, after: Sky) {
  require are_fair(crossings, before, after)
  claim accounts_for(crossings, before, after)

  if crossings.last() is some(last) {
    earlier = crossings[..crossings.size - 1]
    prove every then: Sky {
      if are_fair(earlier, before, then) { accounts_for(earlier, before, then) }
    } by {
      fair_is_accounted_for(earlier, before, then)
    }
  }
}

// Each district in turn, from the northwest, sends one crate of each good if anyone will take it.
// `start` is the sky before the first wave.
fn send_wave(edit sky: Sky, edit crossings: List<Crossing>, wave: Int, start: ProofOnly<Sky>) {
  proved require are_fair(crossings, start, sky) and skips_nobody(sky, crossings, 0)
  claim are_fair(crossings, start, sky) and skips_nobody(sky, crossings, 0)
  claim every good: Good { sky.crates(good) == (old sky).crates(good) }
  claim if crossings.size == old crossings.size {
    is_settled(sky)
  } else {
    unrest(sky) < unrest(old sky)
  }

  for index, from in all_spots() {
    invariant are_fair(crossings, start, sky) and skips_nobody(sky, crossings, 2 * index)
    invariant if crossings.size == old crossings.size {
      sky == old sky and every spot: Spot {
        if spot.index() < index { is_spent(sky, spot, :food) and is_spent(sky, spot, :lenses) }
      }
    } else {
      unrest(sky) < unrest(old sky)
    }

    send_crate(edit sky, edit crossings, from, :food, wave, start)
    send_crate(edit sky, edit crossings, from, :lenses, wave, start)
  }
}

fn send_crate(
  edit sky: Sky,
  edit crossings: List<Crossing>,
  from: Spot,
  good: Good,
  wave: Int,
  start: ProofOnly<Sky>,
) {
  proved require are_fair(crossings, start, sky)
  proved require skips_nobody(sky, crossings, place_in_wave(from, good))
  claim are_fair(crossings, start, sky)
  claim skips_nobody(sky, crossings, place_in_wave(from, good) + 1)
  claim every kept: Good { sky.crates(kept) == (old sky).crates(kept) }
  claim if is_spent(old sky, from, good) {
    sky == old sky and crossings == old crossings
  } else {
    unrest(sky) < unrest(old sky) and crossings.size > old crossings.size
  }

  to = neediest(sky, from, good) else return
  crossing = Crossing { from, to, good, wave }
  hand_over(edit sky, crossing)
  crossings.push(crossing)
}

// Passes crates along, a wave at a time, until none can go any further.
pub fn trade(edit sky: Sky) -> List<Crossing> {
  claim accounts_for(result, old sky, sky)
  claim are_fair(result, old sky, sky)
  claim every good: Good { sky.crates(good) == (old sky).crates(good) }
  claim is_settled(sky)
  claim terminates
  claim never uses Sky.put except [hand_over]

  spec start = sky
  var crossings = List<Crossing>(), wave = 0
  loop {
    decreases unrest(sky)

    sent_before = crossings.size
    send_wave(edit sky, edit crossings, wave, proof_only(start))
    if crossings.size == sent_before {
      proof fair_is_accounted_for(crossings, start, sky)
      return crossings
    }

    wave += 1
  }
}
