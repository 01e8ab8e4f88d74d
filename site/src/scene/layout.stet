// Where each patch is in the picture, which is measured in units of its own and not in pixels.
import ../rules/grid { Place, place_count }
import ../rules/habitat

pub const width = 1000.0
pub const height = 640.0
pub const horizon = 112.0

// The hexagons are squashed, as they would look from a nearby hill.
const half_width = 42.0
const half_height = 33.0
pub const squash = 0.68

pub data Point { x: F64 = 0.0, y: F64 = 0.0 }
pub Point is vector

pub fn point(x: F64, y: F64) -> Point { Point { x, y } }

// A hexagon's corners, clockwise from the top of its east side.
pub const corners = [
  point(half_width, -half_height / 2.0),
  point(half_width, half_height / 2.0),
  point(0.0, half_height),
  point(-half_width, half_height / 2.0),
  point(-half_width, -half_height / 2.0),
  point(0.0, -half_height),
]

pub fn ends_of(side: grid.Direction) -> (Point, Point) {
  (corners[Int(side)], corners[(Int(side) + 1) % 6])
}

pub fn middle_of(side: grid.Direction) -> Point {
  (from, to) = ends_of(side)
  (from + to) / 2.0
}

pub fn elevation(place: Place) -> F64 {
  hill = habitat.hill_at(place) else return 0.0
  if hill.crown == place { 17.0 } else { 10.0 }
}

fn find_center(place: Place) -> Point {
  row = grid.row_of(place)
  x = 59.0 + half_width * F64(2 * grid.column_of(place) + row % 2)
  point(x, 178.0 + 1.5 * half_height * F64(row) - elevation(place))
}

const centers = List.filled_by(place_count, place => find_center(place))

pub fn center(place: Place) -> Point { centers[place] }

fn covers(place: Place, spot: Point) -> Bool {
  offset = spot - center(place)
  across = offset.x.abs() / half_width
  across <= 1.0 and offset.y.abs() <= half_height * (1.0 - across / 2.0)
}

// A nearer patch hides the ones behind it, and the bank below a patch counts as part of it.
pub fn place_at(spot: Point) -> Place? {
  for place in reverse 0..place_count {
    if covers(place, spot) or covers(place, spot - point(0.0, elevation(place))) { return place }
  }

  none
}

// A number from 0 to 1 that looks random, but is always the same for the same arguments.
pub fn noise(seed: Int, index: Int) -> F64 {
  ((F64(seed) * 12.9898 + F64(index) * 78.233).sin() * 43758.5453).floor_mod(1.0)
}

// One of any number of fixed spots inside a patch. A `reach` of 1 goes out to its edge.
pub fn scatter(place: Place, index: Int, reach: F64 = 1.0) -> Point {
  angle = F64(index) * 2.4 + noise(place, 0) * 6.3
  radius = half_width * reach * noise(place, index).sqrt()
  center(place) + point(angle.cos(), angle.sin() * squash) * radius
}
