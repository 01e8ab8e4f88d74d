test "each patch is found at its own center" {
  for place in 0..place_count { expect place_at(center(place)) == place }
}

test "there's no gap to click in, even down the side of a hill" {
  for y in 170..580 { expect place_at(point(230.0, F64(y))) is not none }
}

expect place_at(point(500.0, 60.0)) is none
