import ./helpers { prairie }

test "grazed grass is medium after one summer and tall after two, whatever the rain" (rain: Rain) {
  var land = prairie(2)
  grow(edit land, rain)
  expect land[0].cover() == :medium
  grow(edit land, rain)
  expect land[0].cover() == :tall
}

test "a sapling that's left for three winters becomes a tree" {
  var patch = a_year_older(Patch { grass: 20, years_unburned: 3 }, true)
  for _ in 0..3 {
    expect patch.terrain == :prairie and patch.saplings is not none
    patch = a_year_older(patch, false)
  }

  expect patch == Patch { terrain: :cedars, years_unburned: 7 }
}

expect a_year_older(Patch { years_unburned: 2 }, true).saplings is none
expect a_year_older(Patch { terrain: :water, years_unburned: 9 }, true).saplings is none

test "every wind and every kind of summer comes round" {
  years = List.filled_by(60, year => weather(7, year + 1))
  expect Set.of(years.map(year => year.wind_from)).size == 6
  expect Set.of(years.map(year => year.rain)).size == 3
}
