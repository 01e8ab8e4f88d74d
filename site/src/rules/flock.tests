import ./grid { at }
import ./helpers { prairie }

fn with_dancing_grounds(grass: Int, hills: [Hill]) -> Land {
  var land = prairie(grass)
  for hill in hills { land[hill.crown].grass = 2 }

  land
}

test "a year on a hill that has all three habitats" {
  var land = with_dancing_grounds(20, [:bluestem])
  land[at(5, 2)].grass = 12

  // One of the five nests has chick cover, so 4 + 1 + 1 + 1 + 1 chicks are raised.
  expect live_a_year([10, 0, 0, 0], land, land).tally(:bluestem) == Tally {
    before: 10,
    hatched: 50,
    chicks_lost: 42,
    winter_lost: 8,
    moved_in: 2,
    moved_out: 0,
    counted: 12,
  }
}

test "when a dancing ground grows over, half its birds move to another hill and the rest leave" {
  census = live_a_year(
    [15, 0, 0, 0],
    with_dancing_grounds(12, [:bluestem]),
    with_dancing_grounds(12, [:flint]),
  )
  expect census.moves == [
    Move { from: :bluestem, to: :flint, birds: 4 },
    Move { from: :bluestem, to: none, birds: 5 },
  ]
  expect census.counted == [0, 4, 0, 0]

  rows = [census.tally(:bluestem), census.tally(:flint), census.total()]
  expect rows.map(row => (row.moved_in, row.moved_out)) == [(0, 9), (4, 0), (0, 5)]
}

test "with no dancing ground anywhere, every bird leaves" {
  total = live_a_year([10, 5, 0, 1], prairie(20), prairie(20)).total()
  expect (total.hatched, total.winter_lost, total.moved_out, total.counted) == (0, 7, 9, 0)
}

test "half the surplus of a crowded hill goes to the emptiest one" {
  land = with_dancing_grounds(12, [:bluestem, :flint, :coyote])
  expect live_a_year([40, 0, 10, 0], land, land).counted == [20, 4, 6, 0]
}

test "without chick cover, a flock dies out" {
  land = with_dancing_grounds(20, [:bluestem])
  var birds: Counts = [12, 0, 0, 0]
  for _ in 0..10 { birds = live_a_year(birds, land, land).counted }

  expect birds.sum() == 0
}

test "of two empty hills, birds move to the nearer" {
  census = live_a_year(
    [15, 0, 0, 0],
    with_dancing_grounds(12, [:bluestem]),
    with_dancing_grounds(12, [:flint, :coyote]),
  )
  expect census.counted == [0, 0, 4, 0]
}

test "birds leave a crowded hill for one with 15, but not for one with 16" {
  land = with_dancing_grounds(12, [:bluestem, :flint])
  expect live_a_year([25, 40, 0, 0], land, land).counted == [19, 20, 0, 0]
  expect live_a_year([27, 40, 0, 0], land, land).counted == [16, 24, 0, 0]
}

test "on any patchwork, birds die, arrive and leave as Help says" (
  birds: [u8; 4],
  short: List<grid.Place>,
  medium: List<grid.Place>,
  next_grounds: List<Hill>,
) {
  var spring = prairie(20), next_spring = with_dancing_grounds(20, next_grounds)
  for place in short { spring[place].grass = 2 }
  for place in medium {
    spring[place].grass = 12
    next_spring[place].grass = 12
  }

  census = live_a_year([birds[0], birds[1], birds[2], birds[3]], spring, next_spring)
  for hill in Hill.all {
    tally = census.tally(hill)
    raised = census.breeding[Int(hill)].nests.sum(
      nest => if grid.within(nest.place, 1).any(place => medium.has(place)) { 4 } else { 1 }
    )
    expect tally.hatched - tally.chicks_lost == raised
    expect tally.before + raised - tally.winter_lost == (tally.before + raised) * 3 / 5

    arrived = census.moves.filter(move => move.from is none and move.to == hill)
    expect arrived.sum(move => Int(move.birds))
      == if habitat.habitat_on(next_spring, hill).is_complete() { 2 } else { 0 }
    if habitat.has_dancing_ground(next_spring, hill) {
      expect not census.moves.any(move => move.from == hill and move.to is none)
    }
  }
}
