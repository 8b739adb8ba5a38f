// What the districts make and use at the end of a turn.
import ./district { Climate, District }
import ./sky { Sky, Spot, all_spots, have_same_districts, have_same_weather }

pub const harvest_size = 2
pub const lenses_per_star = 3

// A farm harvests food. A home that eats a meal grinds a lens and pays a coin. An observatory
// wears out lenses to chart a star.
pub type Deed = harvest(crates: Int) | meal | star

pub data Work { spot: Spot, deed: Deed }

fn next_deed(district: District, climate: Climate) -> Deed? {
  if not district.kind.works_in(climate) { return none }
  room = district.room_for(:food)
  match district.kind {
    :farm if room > 0 => :harvest(min(harvest_size, room))
    :home if district.food > 0 => :meal
    :observatory if district.lenses >= lenses_per_star => :star
    else => none
  }
}

fn after_deed(district: District, deed: Deed) -> District {
  match deed {
    :harvest(crates) => district.with_more(:food, crates)
    :meal => district.with_more(:food, -1).with_more(:lenses, min(1, district.room_for(:lenses)))
    :star => district.with_more(:lenses, -lenses_per_star)
  }
}

// The rules as the player is told them, with their own numbers.
pub spec fn deed_due(sky: Sky, spot: Spot) -> Deed? {
  district = sky.at(spot) else return none
  match (district.kind, sky.bands[spot.row].climate) {
    (:farm, :sunlit) if district.food < 8 => :harvest(if district.food == 7 { 1 } else { 2 })
    (:home, :sheltered) if district.food >= 1 => :meal
    (:observatory, :clear) if district.lenses >= 3 => :star
    else => none
  }
}

// A home whose shelves are full still eats, but makes no lens.
spec fn is_done(deed: Deed?, was: District, now: District) -> Bool {
  match deed {
    some(:harvest(crates)) => now.food == was.food + crates and now.lenses == was.lenses
    some(:meal) => now.food == was.food - 1 and now.lenses == min(was.lenses + 1, 6)
    some(:star) => now.food == was.food and now.lenses == was.lenses - 3
    none => now == was
  }
}

spec fn has_worked(before: Sky, after: Sky, spot: Spot) -> Bool {
  was = before.at(spot) else return after.at(spot) is none
  after.at(spot) is some(now) and is_done(deed_due(before, spot), was, now)
}

pub spec fn have_all_worked(before: Sky, after: Sky) -> Bool {
  every spot: Spot { has_worked(before, after, spot) }
}

// How many districts are due to do this deed.
pub spec fn count_due(sky: Sky, deed: Deed) -> Int {
  all_spots().count(spot => deed_due(sky, spot) == deed)
}

// Every deed that's due is listed, just once, and no other is.
pub spec fn lists_work_due(listed: [Work], sky: Sky) -> Bool {
  (every it: Work { listed.has(it) == (deed_due(sky, it.spot) == it.deed) })
    and every later in 1..listed.size {
      listed[later - 1].spot.index() < listed[later].spot.index()
    }
}

pub fn work(edit sky: Sky) -> List<Work> {
  claim have_same_districts(sky, old sky) and have_same_weather(sky, old sky)
  claim have_all_worked(old sky, sky)
  claim lists_work_due(result, old sky)
  claim result.count(it => it.deed == :meal) == count_due(old sky, :meal)
  claim result.count(it => it.deed == :star) == count_due(old sky, :star)

  var done = List<Work>()
  for index, spot in all_spots() {
    invariant every other: Spot {
      if other.index() < index {
        has_worked(old sky, sky, other)
      } else {
        sky.at(other) == (old sky).at(other)
      }
    }

    invariant every it: Work {
      done.has(it) == (it.spot.index() < index and deed_due(old sky, it.spot) == it.deed)
    }

    district = sky.at(spot) else continue
    deed = next_deed(district, sky.bands[spot.row].climate) else continue
    sky.put(spot, after_deed(district, deed))
    done.push(Work { spot, deed })
  }

  done
}
