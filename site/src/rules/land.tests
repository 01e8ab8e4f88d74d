import ./grid { at }

expect Patch { grass: 6 }.cover() == :short
expect Patch { grass: 7 }.cover() == :medium
expect Patch { grass: 17 }.cover() == :medium
expect Patch { grass: 18 }.cover() == :tall
expect Patch { terrain: :rock }.cover() is none

test "the map is read row by row" {
  expect first_spring[at(4, 8)].terrain == :homestead
  expect first_spring[at(2, 2)].cover() == :short
  expect first_spring.count(patch => patch.terrain == :cedars) == 8
}
