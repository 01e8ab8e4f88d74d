import ./grid { at }
import ./helpers { prairie }

fn round_a_pond(grass: Int) -> Land {
  var land = prairie(grass)
  land[at(2, 4)].terrain = :water
  land
}

test "cattle walk three patches from water, and no further" {
  reached = reach(round_a_pond(20))
  expect reached[at(5, 4)] and not reached[at(6, 4)]
}

test "cedars in the way put a patch out of reach" {
  var land = round_a_pond(20)
  land[at(4, 4)].terrain = :cedars
  expect not reach(land)[at(5, 4)]
}

test "cattle eat a fresh burn down before last year's, and leave one that's too far" {
  var land = round_a_pond(30)
  land[at(3, 4)] = Patch { grass: 12, years_unburned: 1 }
  land[at(5, 4)] = Patch { grass: 6, years_unburned: 0 }
  land[at(6, 4)] = Patch { grass: 10, years_unburned: 0 }
  meals = graze_month(edit land, 3)
  expect meals.map(meal => meal.place) == [at(5, 4), at(5, 4), at(3, 4)]
  expect land[at(3, 4)..at(7, 4)].map(patch => patch.grass) == [10, 30, 2, 10]
  expect pounds_gained(meals) == 750 + 750 + 550
}

test "on bare ground, cattle gain nothing" {
  var land = round_a_pond(2)
  expect graze_month(edit land, 5).is_empty()
  expect land == round_a_pond(2)
}

test "of two fresh burns, cattle take whichever is taller at the time" {
  var land = round_a_pond(30)
  land[at(3, 4)] = Patch { grass: 9, years_unburned: 0 }
  land[at(4, 4)] = Patch { grass: 12, years_unburned: 0 }
  meals = graze_month(edit land, 4)
  expect meals.map(meal => meal.place) == [at(4, 4), at(4, 4), at(3, 4), at(4, 4)]
}

test "four inches make one meal and three make none, and grazing changes only the grass" {
  var land = round_a_pond(3)
  land[at(3, 4)] = Patch { grass: 4, years_unburned: 255, saplings: 1 }
  expect graze_month(edit land, 2) == [Meal { place: at(3, 4), forage: :rank }]

  var expected = round_a_pond(3)
  expected[at(3, 4)] = Patch { grass: 2, years_unburned: 255, saplings: 1 }
  expect land == expected
}
