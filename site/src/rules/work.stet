// What the districts make and use at the end of a turn.
import ./district { Climate, District }
import ./sky { Sky, Spot, all_spots, have_same_districts }

pub const harvest_size = 2
pub const lenses_per_star = 3

// A farm harvests food. A home that eats a meal grinds a lens and pays a coin. An observatory
// wears out lenses to chart a star.
pub type Deed = harvest(crates: Int) | meal | star

pub data Work { spot: Spot, deed: Deed }

fn next_deed(district: District, climate: Climate) -> Deed? {
  if not district.kind.works_in(climate) { return none }
  room = district.room_for(:food)
  match district.kind {
    :farm if room > 0 => :harvest(min(harvest_size, room))
    :home if district.food > 0 => :meal
    :observatory if district.lenses >= lenses_per_star => :star
    else => none
  }
}

fn after_deed(district: District, deed: Deed) -> District {
  match deed {
    :harvest(crates) => district.with_more(:food, crates)
    :meal => district.with_more(:food, -1).with_more(:lenses, min(1, district.room_for(:lenses)))
    :star => district.with_more(:lenses, -lenses_per_star)
  }
}

pub fn work(edit sky: Sky) -> List<Work> {
  claim have_same_districts(sky, old sky)

  var done = List<Work>()
  for spot in all_spots() {
    district = sky.at(spot) else continue
    deed = next_deed(district, sky.bands[spot.row].climate) else continue
    sky.put(spot, after_deed(district, deed))
    done.push(Work { spot, deed })
  }

  done
}
