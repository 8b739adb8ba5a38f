// Why no more stars would be charted.
import ./district { District, Good, Kind }
import ./game { Game }
import ./sky { Sky, Spot, all_spots }

// The first link that's missing in the chain from a farm to a star.
pub type Shortfall = no_food | no_meal | no_delivery | too_few_lenses

spec fn is_stocked(sky: Sky, good: Good) -> Bool {
  any spot: Spot { sky.at(spot) is some(district) and district.stock(good) > 0 }
}

spec fn has_lens_in_observatory(sky: Sky) -> Bool {
  any spot: Spot {
    sky.at(spot) is some(district) and district.kind == :observatory and district.lenses > 0
  }
}

// `ending` is how `today` ends if the player only passes. It goes by what's then in store.
pub fn shortfall(today: Game, ending: Game) -> Shortfall? {
  claim (result is none) == (ending.stars > today.stars or ending.outcome() != :out_of_time)

  spec has_food = is_stocked(ending.sky, :food)
  spec has_lenses = is_stocked(ending.sky, :lenses)
  claim match result {
    some(:no_food) => not has_food and not has_lenses
    some(:no_meal) => has_food and not has_lenses
    some(:no_delivery) => has_lenses and not has_lens_in_observatory(ending.sky)
    some(:too_few_lenses) => has_lens_in_observatory(ending.sky)
    none => true
  }

  if ending.stars > today.stars or ending.outcome() != :out_of_time { return none }
  sky = ending.sky
  if has_any(sky, it => it.lenses > 0 and it.kind == :observatory) { return :too_few_lenses }
  if has_any(sky, it => it.lenses > 0) { return :no_delivery }
  if has_any(sky, it => it.food > 0) { :no_meal } else { :no_food }
}

fn has_any(sky: Sky, is_wanted: pure fn(District) -> Bool) -> Bool {
  all_spots().any(spot => sky.at(spot) is some(district) and is_wanted(district))
}
