// Paints the land itself, a patch at a time from the back.
import browser
import math

import ../rules/grid { Place }
import ../rules/land { Land, Patch }
import ./brush { Pen, oval, placed }
import ./landmarks
import ./layout { Point, center, corners, noise, point, scatter }

table Look | ground: Str | dark_blade: Str | light_blade: Str {
  ash      | "#37302c"   | "#1d1917"       | "#6b625b"
  regrowth | "#7fcf52"   | "#4ba834"       | "#b4ee7c"
  short    | "#c0d680"   | "#98b85c"       | "#dbe8a4"
  medium   | "#629a4c"   | "#3f7a3b"       | "#8cbb62"
  tall     | "#c4954b"   | "#a56d36"       | "#e6c579"
  woods    | "#59623f"   | ""              | ""
  dirt     | "#bdb48f"   | ""              | ""
}

const shallows_to_deeps: [(Str, Int); 3] = [("#e6dcb8", 44), ("#82bfd2", 36), ("#5ea4c4", 22)]

fn look_of(patch: Patch) -> Look {
  match patch.cover() {
    some(_) if patch.years_unburned == 0 => if patch.grass == 0 { :ash } else { :regrowth }
    some(:short) => :short
    some(:medium) => :medium
    some(:tall) => :tall
    none if patch.terrain == :cedars => :woods
    none => :dirt
  }
}

pub fn draw(pen: Pen, land: Land) {
  for place, _ in land {
    brush.hexagon(pen, "#a3976c", center(place) + point(5.0, 24.0), size: 1.04)
  }

  for row in 0..grid.rows {
    (first, last) = (grid.at(0, row), grid.at(grid.columns - 1, row))
    for place in first..=last { ground(pen, place, look_of(land[place])) }

    for place in first..=last { surface(pen, land, place) }
  }
}

fn ground(pen: Pen, place: Place, look: Look) {
  depth = 16.0 + layout.elevation(place)
  bank(pen, "#6b4c31", center(place) + corners[1], center(place) + corners[2], depth)
  bank(pen, "#8a6540", center(place) + corners[2], center(place) + corners[3], depth)
  brush.hexagon(pen, look.ground, center(place))
  brush.stroke(pen, "rgb(50 35 10 / 0.3)", 1.2)

  // Higher ground catches more of the sun.
  brush.hexagon(pen, "rgb(255 245 200 / {layout.elevation(place) / 110.0})", center(place))
}

// A cut bank shows the ledge of limestone that kept the plow out of these hills.
fn bank(pen: Pen, color: Str, from: Point, to: Point, depth: F64) {
  brush.polygon(pen, color, [
    (from.x, from.y),
    (to.x, to.y),
    (to.x, to.y + depth),
    (from.x, from.y + depth),
  ])
  brush.line(pen, "#cdbb95", 1.5, [(from.x, from.y + 5.0), (to.x, to.y + 5.0)])
}

fn surface(pen: Pen, land: Land, place: Place) {
  match land[place].terrain {
    :prairie => prairie(pen, place, land[place])
    :cedars => group(pen, place, 7, 0.95, () => landmarks.cedar(pen))
    :rock => group(pen, place, 6, 0.9, () => landmarks.boulder(pen))
    :homestead => placed(pen, center(place), 1.0, false, () => landmarks.homestead(pen))
    :water => water(pen, land, place)
  }
}

// Water that has more next door is part of the creek, and by itself it's a pond.
fn water(pen: Pen, land: Land, place: Place) {
  sides = grid.Direction.all.filter(
    side => grid.step(place, side) is some(next) and land[next].terrain == :water
  )
  pen.save()
  pen.translate(center(place).x, center(place).y)
  pen.begin_path()
  if sides.first() is some(inlet) {
    from = layout.middle_of(inlet)
    to = if sides.get(1) is some(outlet) { layout.middle_of(outlet) } else { from * -1.0 }
    pen.move_to(from.x, from.y)
    pen.quadratic_curve_to(0, 0, to.x, to.y)
  } else {
    pen.ellipse(0, 0, 15, 7, 0, 0, math.tau)
  }

  pen.scale(1, layout.squash)
  pen.line_cap = :butt
  for (color, width) in shallows_to_deeps {
    pen.stroke_style = color
    pen.line_width = width
    pen.stroke()
  }

  pen.restore()
}

fn group(pen: Pen, place: Place, count: Size, size: F64, draw_one: fn()) {
  spots = List.filled_by(count, index => scatter(place, index, reach: 0.75))
  for index, spot in spots.sorted_by(spot => spot.y.to_int_clamped()) {
    placed(
      pen,
      spot + point(0.0, 5.0),
      size * (0.75 + 0.4 * noise(index, place)),
      false,
      () => draw_one(),
    )
  }
}

fn prairie(pen: Pen, place: Place, patch: Patch) {
  look = look_of(patch)
  length = 2.0 + 0.6 * F64(patch.grass)
  tufts(pen, look.dark_blade, place, 0, length)
  tufts(pen, look.light_blade, place, 100, length)
  if look == :medium { flowers(pen, place) }
  if patch.saplings is some(age) {
    group(pen, place, 3, 0.38 + 0.12 * F64(age), () => landmarks.cedar(pen))
  }
}

fn tufts(pen: Pen, color: Str, place: Place, first: Int, length: F64) {
  pen.begin_path()
  for index in first..first + 26 {
    root = scatter(place, index, reach: 0.86) + point(0.0, length / 3.0)
    for blade in -1..=1 {
      rise = length * (0.6 + 0.5 * noise(index + place, blade))
      lean = rise * (0.15 + 0.32 * F64(blade))
      pen.move_to(root.x + F64(blade), root.y)
      pen.quadratic_curve_to(root.x + F64(blade), root.y - rise * 0.6, root.x + lean, root.y - rise)
    }
  }

  brush.stroke(pen, color, 1.0)
}

const petals: [Str; 3] = ["#fff8e6", "#f7d547", "#d9a0e0"]

// Wildflowers follow grazing, and bring the insects that chicks eat.
fn flowers(pen: Pen, place: Place) {
  for index in 0..15 {
    spot = scatter(place, 200 + index, reach: 0.9)
    oval(pen, petals[index % petals.size], spot.x, spot.y - 4.0, 1.6, 1.5)
  }
}
