// The four kinds of district, and the goods that they keep in store.

pub table Good | label: Str {
  food         | "food"
  lenses       | "lenses"
}

// The weather in a band, which decides what can work there.
pub table Climate | label: Str {
  sunlit          | "sunlit"
  sheltered       | "sheltered"
  clear           | "clear"
  squally         | "squally"
}

// A district works only in the climate that it needs. A dock needs none.
pub table Kind | label: Str    | cost: Int | needs: Climate? {
  farm         | "Farm"        | 4         | :sunlit
  home         | "Home"        | 5         | :sheltered
  dock         | "Dock"        | 2         | none
  observatory  | "Observatory" | 6         | :clear
}

pub fn Kind.works_in(self, climate: Climate) -> Bool { @needs is none or @needs == climate }

// How many crates of a good a district has room for.
pub table capacity(kind: Kind, good: Good) -> Int {
  :farm        | :food   => 8
  :home        | _       => 6
  :dock        | _       => 9
  :observatory | :lenses => 9
  _            | _       => 0
}

pub type Facing = north | south

pub fn Facing.opposite(self) -> Facing {
  if self == :north { :south } else { :north }
}

// The id stays with a district wherever the wind takes it.
pub data District {
  id: Int,
  kind: Kind,
  facing: Facing,
  food: Int = 0,
  lenses: Int = 0,
  has_sail: Bool = false,
} where 0 <= food <= capacity(kind, :food) and 0 <= lenses <= capacity(kind, :lenses)

pub fn District.stock(self, good: Good) -> Int {
  if good == :food { @food } else { @lenses }
}

pub fn District.room_for(self, good: Good) -> Int { capacity(@kind, good) - @stock(good) }

pub fn District.with_more(self, good: Good, crates: Int) -> District {
  match good {
    :food => District { ..self, food: @food + crates }
    :lenses => District { ..self, lenses: @lenses + crates }
  }
}

pub fn District.emptied(self) -> District { District { ..self, food: 0, lenses: 0 } }

pub fn District.without_sail(self) -> District { District { ..self, has_sail: false } }

// Every district has a door at each end. A dock also has one on both sides, and the others only on
// the side that they face.
pub fn District.has_door(self, side: Facing) -> Bool { @kind == :dock or @facing == side }
