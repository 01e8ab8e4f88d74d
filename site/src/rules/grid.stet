// The ranch is a grid of hexagons, numbered row by row from the northwest corner. Each odd row is
// set half a patch to the east.

pub const columns = 11
pub const rows = 9
pub const place_count = columns * rows

pub type Place = Int where 0 <= it < place_count

// These go clockwise, so that two directions which are next to each other differ by one.
pub table Direction | slant: Int | down: Int {
  east              | 1          | 0
  southeast         | 0          | 1
  southwest         | -1         | 1
  west              | -1         | 0
  northwest         | 0          | -1
  northeast         | 1          | -1
}

// How many sixths of a circle lie between two directions.
pub fn Direction.turns_to(self, other: Direction) -> Int {
  apart = (Int(self) - Int(other)).abs()
  min(apart, 6 - apart)
}

pub fn at(column: Int, row: Int) -> Place {
  require 0 <= column < columns and 0 <= row < rows

  row * columns + column
}

pub fn column_of(place: Place) -> Int { place % columns }
pub fn row_of(place: Place) -> Int { place / columns }

// The column along an axis that leans with the hexagons, in which every row is alike.
fn slant_of(place: Place) -> Int { column_of(place) - row_of(place) / 2 }

// The fewest steps between two places.
pub fn distance(from: Place, to: Place) -> Int {
  across = slant_of(to) - slant_of(from)
  down = row_of(to) - row_of(from)
  max(max(across.abs(), down.abs()), (across + down).abs())
}

// Whether two hexagons share a side, going by their rows and columns alone.
spec fn are_touching(one: Place, other: Place) -> Bool {
  rows_apart = (one / columns - other / columns).abs()
  halves_apart =
    (2 * (one % columns - other % columns) + one / columns % 2 - other / columns % 2).abs()
  (rows_apart == 0 and halves_apart == 2) or (rows_apart == 1 and halves_apart == 1)
}

// The rules' claims measure with `distance`, as their code does, so a slip there would fool both.
pub proof fn distance_counts_steps(from: Place, to: Place) {
  claim (distance(from, to) == 0) == (from == to)
  claim (distance(from, to) == 1) == are_touching(from, to)
}

pub proof fn no_detour_is_shorter(from: Place) {
  claim every via: Place {
    every to: Place {
      distance(from, to) <= distance(from, via) + distance(to, via)
    }
  }
}

// Returns none at the edge of the ranch.
pub fn step(from: Place, direction: Direction) -> Place? {
  claim if result is some(to) { distance(from, to) == 1 }

  row = row_of(from) + direction.down
  if not (0 <= row < rows) { return none }
  column = slant_of(from) + direction.slant + row / 2
  if 0 <= column < columns { at(column, row) } else { none }
}

// Every place that's at most `radius` steps away, including the center.
pub fn within(center: Place, radius: u8) -> List<Place> {
  claim every place: Place { result.has(place) == (distance(center, place) <= radius) }
  claim every later in 0..result.size {
    every earlier in 0..later { result[earlier] < result[later] }
  }

  first = max(row_of(center) - radius, 0) * columns
  end = min(row_of(center) + radius + 1, rows) * columns
  var found = List<Place>()
  for place in first..end {
    if distance(center, place) <= radius { found.push(place) }
  }

  found
}
