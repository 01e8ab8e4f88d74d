import math { tau }

import ../rules/grid { distance, place_count, within }

fn gap(one: Point, other: Point) -> F64 { (one.x - other.x).hypot(one.y - other.y) }

fn are_apart(one: Point, other: Point, across: F64, down: F64) -> Bool {
  ((one.x - other.x) / across).hypot((one.y - other.y) / down) > 1.0
}

fn expect_all_seen(nests: [Nest]) {
  drawn = broods(nests)
  expect drawn.size == nests.size
  for index, brood in drawn {
    for step in 0..16 {
      angle = tau * F64(step) / 16.0
      rim = brood.nest + point(angle.cos() * nest_radius.x, angle.sin() * nest_radius.y)
      expect layout.place_at(rim) == nests[index].place
    }

    expect brood.chicks.size == if nests[index].chick_cover is none { 0 } else { 3 }
    if nests[index].chick_cover is some(cover) {
      expect brood.chicks.all(at => gap(at, center(cover)) < gap(brood.nest, center(cover)))
    }

    for other in drawn[..index] {
      expect are_apart(brood.nest, other.nest, 2.0 * nest_radius.x, 2.0 * nest_radius.y)
      expect brood.chicks.all(one => other.chicks.all(chick => are_apart(one, chick, 9.6, 8.0)))
    }
  }
}

// A hill's hens nest up to three patches from its crown, and take one each.
test "any nests that can share a patch are drawn apart inside it, each with its own chicks" {
  for place in 0..place_count {
    hills_near = Hill.all.count(hill => distance(hill.crown, place) <= 3)
    for next_door in within(place, 1) {
      nest = Nest { place, chick_cover: if next_door == place { none } else { next_door } }
      elsewhere = Nest { place: (place + 50) % place_count, chick_cover: none }
      for others in 0..hills_near {
        expect_all_seen([nest, elsewhere] + List.filled(others, nest))
      }
    }
  }
}
