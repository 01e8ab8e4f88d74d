// The birds and the cattle, as they appear on the map.
import browser

import ../rules/grid { Place }
import ../rules/habitat { Hill, Nest }
import ../rules/land { Land }
import ./brush { Pen, box, line, oval, placed }
import ./chicken
import ./layout { Point, center, point }

// Where a hill's birds are drawn.
pub data DancingGround { place: Place, birds: Int }

pub fn dancing_grounds(land: Land, birds: [Size]) -> List<DancingGround> {
  Hill.all.filter_map(hill => DancingGround {
    place: try habitat.habitat_on(land, hill).dancing_ground,
    birds: birds[Int(hill)],
  })
}

const dancing_spots = [
  point(0.0, 4.0), point(-21.0, -5.0), point(20.0, -6.0), point(-17.0, 17.0), point(17.0, 17.0),
]

// There's only room to draw one cock for every four birds.
pub fn DancingGround.draw(self, pen: Pen, seconds: F64) {
  if @birds == 0 { return }
  oval(pen, "rgb(255 246 205 / 0.7)", center(@place).x, center(@place).y + 2.0, 37.0, 24.0)
  for index, spot in dancing_spots[..min(@birds.ceil_div(4), dancing_spots.size)] {
    pose = chicken.dance(@place + index, seconds)
    at = center(@place) + spot + point(7.0 * pose.drift, 0.0)
    placed(pen, at, 0.26, pose.faces_left, () => chicken.cock(pen, pose))
  }
}

// Where a nest and its chicks are drawn.
pub data Brood { nest: Point, chicks: List<Point> }

const nest_radius = point(12.0, 8.5)
const nest_spacing = 20.0

// Nests that share a patch go one behind the other, since a steer may stand beside them.
pub fn broods(nests: [Nest]) -> List<Brood> {
  List.filled_by(nests.size, index => {
    site = nests[index]
    behind = nests[..index].count(other => other.place == site.place)
    in_front = nests[index + 1..].count(other => other.place == site.place)
    brood_at(site, center(site.place) + point(0.0, F64(behind - in_front) * nest_spacing / 2.0))
  })
}

// Chicks file out of a nest toward its chick cover, if it has any.
fn brood_at(site: Nest, nest: Point) -> Brood {
  cover = site.chick_cover else return Brood { nest, chicks: [] }
  toward = center(cover) - center(site.place)
  Brood { nest, chicks: [0.38, 0.56, 0.74].map(along => nest + toward * along) }
}

pub fn Brood.draw(self, pen: Pen) {
  oval(pen, "#54351c", @nest.x, @nest.y, nest_radius.x, nest_radius.y)
  oval(pen, "#83592c", @nest.x, @nest.y - 1.0, 9.5, 6.0)
  for egg in [point(0.0, -4.0), point(-4.0, -1.0), point(4.0, -1.0)] {
    oval(pen, "#fff8e4", @nest.x + egg.x, @nest.y + egg.y, 3.2, 2.7)
  }

  for at in @chicks { placed(pen, at, 1.0, at.x < @nest.x, () => chick(pen)) }
}

fn chick(pen: Pen) {
  oval(pen, "#54351c", 0.0, 0.6, 4.8, 4.0)
  oval(pen, "#ffe36b", 0.0, 0.0, 4.0, 3.2)
  oval(pen, "#ffe36b", 3.0, -3.2, 2.4, 2.4)
  oval(pen, "#33211a", 3.8, -3.6, 0.7, 0.7)
}

const coats: [Str; 3] = ["#1e1b1b", "#8a3d1c", "#2b2523"]

// One steer stands for a whole bunch.
pub fn steer(pen: Pen, bunch: Int, at: Point, faces_left: Bool, seconds: F64) {
  coat = coats[bunch % coats.size]
  dip = 3.0 * (seconds * 1.3 + F64(bunch) * 2.0).sin()
  placed(pen, at, 1.0, faces_left, () => {
    oval(pen, "rgb(20 20 10 / 0.25)", 1.0, 0.0, 13.0, 3.0)
    for leg in [-9.0, -6.0, 3.0, 6.0] { box(pen, coat, leg, -7.0, 2.2, 7.0) }

    line(pen, coat, 10.0, [(-5.0, -10.5), (4.0, -11.0)])
    line(pen, coat, 1.2, [(-10.0, -13.0), (-12.5 + dip / 3.0, -5.0)])
    line(pen, coat, 6.0, [(7.0, -12.0), (11.0, -9.0 + dip)])
    oval(pen, "#f5eee0", 13.0, -7.0 + dip, 2.8, 4.2, tilt: -0.5)
  })
}
