import ./grid { at }
import ./helpers { prairie }

fn with_stages(grass: Int, hills: [Hill]) -> Land {
  var land = prairie(grass)
  for hill in hills { land[hill.crown].grass = 2 }

  land
}

test "a year on a hill that has all three habitats" {
  var land = with_stages(20, [:bluestem])
  land[at(5, 2)].grass = 12

  // One of the five nests is beside the nursery, so 4 + 1 + 1 + 1 + 1 chicks are raised.
  expect live_a_year([10, 0, 0, 0], land, land).tally(:bluestem) == Tally {
    before: 10,
    hatched: 50,
    chicks_lost: 42,
    winter_lost: 8,
    moved_in: 2,
    moved_out: 0,
    counted: 12,
  }
}

test "when a stage grows over, half its birds move to another hill and the rest leave" {
  census = live_a_year([15, 0, 0, 0], with_stages(12, [:bluestem]), with_stages(12, [:flint]))
  expect census.moves == [
    Move { from: :bluestem, to: :flint, birds: 4 },
    Move { from: :bluestem, to: none, birds: 5 },
  ]
  expect census.counted == [0, 4, 0, 0]

  rows = [census.tally(:bluestem), census.tally(:flint), census.total()]
  expect rows.map(row => (row.moved_in, row.moved_out)) == [(0, 9), (4, 0), (4, 9)]
}

test "with no stage anywhere, every bird leaves" {
  total = live_a_year([10, 5, 0, 1], prairie(20), prairie(20)).total()
  expect (total.hatched, total.winter_lost, total.moved_out, total.counted) == (0, 7, 9, 0)
}

test "half the surplus of a crowded hill goes to the emptiest one" {
  land = with_stages(12, [:bluestem, :flint, :coyote])
  expect live_a_year([40, 0, 10, 0], land, land).counted == [20, 4, 6, 0]
}

test "without nurseries, a flock dies out" {
  land = with_stages(20, [:bluestem])
  var birds: Counts = [12, 0, 0, 0]
  for _ in 0..10 { birds = live_a_year(birds, land, land).counted }

  expect birds.sum() == 0
}
