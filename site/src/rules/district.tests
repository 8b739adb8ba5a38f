// The claims read these two tables, so they can't notice a slip in one.
test "each kind has its price, and room for its goods" {
  expect Kind.all.map(kind => (kind, kind.cost, capacity(kind, :food), capacity(kind, :lenses)))
    == [
      (:farm, 4, 8, 0),
      (:home, 5, 6, 6),
      (:dock, 2, 9, 9),
      (:observatory, 6, 0, 9),
    ]
}

test "a dock has a door on both sides, and the others only on the side that they face" {
  for kind in Kind.all {
    for facing in Facing.all {
      doors = Facing.all.filter(side => District { id: 0, kind, facing }.has_door(side))
      expect doors == if kind == :dock { [Facing.north, :south] } else { [facing] }
    }
  }
}
