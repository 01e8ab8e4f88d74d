expect within(at(0, 0), 1) == [at(0, 0), at(1, 0), at(0, 1)]
expect within(at(5, 4), 2).size == 19
expect distance(at(0, 0), at(10, 8)) == 14

expect step(at(3, 2), :southeast) == at(3, 3)
expect step(at(3, 3), :southeast) == at(4, 4)
expect step(at(10, 3), :east) is none

expect Direction.east.turns_to(:northeast) == 1
expect Direction.southwest.turns_to(:northeast) == 3

test "the six steps lead to exactly the places next door" (place: Place) {
  stepped = Direction.all.filter_map(direction => step(place, direction))
  expect stepped.sorted() == within(place, 1).filter(other => other != place)
}

test "between any two places, some step gets one nearer" {
  for from in 0..place_count {
    next_door = Direction.all.filter_map(direction => step(from, direction))
    for to in 0..place_count {
      expect to == from or next_door.any(next => distance(next, to) == distance(from, to) - 1)
    }
  }
}
