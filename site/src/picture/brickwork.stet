// Models of a chimney, and of the rubble that it becomes.
import math { tau }
import random
import ../rules/fall { Fall }
import ../rules/gesture { aim_of }
import ../rules/grid { Cell }
import ./chalk { along }
import ./colors { paint_for, rgb }
import ./solid { Solid, block, loft, rectangle }
import ./space { Point, center_of }

const plinth_height = 0.2
const foot_radius = 0.33
const top_radius = 0.19
const corners = 10

fn ring(radius: F64, place: fn(F64, F64) -> Point) -> List<Point> {
  List.filled_by(corners, corner => {
    angle = tau * F64(corner) / F64(corners)
    place(radius * angle.cos(), radius * angle.sin())
  })
}

fn level_ring(middle: Point, radius: F64, up: F64) -> List<Point> {
  ring(radius, (x, y) => middle.plus(Point { x, y, z: up }))
}

// What stays on the base when the chimney has gone.
pub fn stump(fall: Fall) -> List<Solid> {
  middle = center_of(fall.base)
  top = plinth_height + 0.1
  [
    block(rectangle(middle, 0.78, 0.78), plinth_height, paint_for(fall.height)),
    block(level_ring(middle, foot_radius, plinth_height), 0.1, colors.brick.lit(0.85)),
    block(level_ring(middle, foot_radius - 0.1, top), 0.005, colors.ink),
  ]
}

// A chimney, of which the fraction `built` is standing. `lean` is 0 for upright and 1 for flat.
pub fn chimney(fall: Fall, built: F64, lean: F64) -> List<Solid> {
  height = F64(fall.height)
  var solids = List<Solid>()
  for band in 0..fall.height * 2 {
    (low, high) = (F64(band) / 2.0, min(F64(band + 1) / 2.0, built * height))
    if high <= low { return solids }
    is_painted = band == fall.height * 2 - 2
    color = if is_painted {
      paint_for(fall.height)
    } else {
      colors.brick.lit(if band % 2 == 0 { 1.08 } else { 0.98 })
    }

    solids.push(loft(hoop(fall, lean, low), hoop(fall, lean, high), color))
  }

  if built < 1.0 { return solids }
  (neck, lip) =
    (hoop(fall, lean, height - 0.16, flare: 0.04), hoop(fall, lean, height + 0.01, flare: 0.08))
  flue = [0.01, 0.02].map(up => hoop(fall, lean, height + up, flare: -0.03))
  solids + [loft(neck, lip, rgb(0x7d3b29)), loft(flue[0], flue[1], colors.ink)]
}

// The ring round a chimney at some height. The chimney hinges on the front of its foot, and kicks
// forward off the plinth as it goes, so that it lands on just the squares of its fall.
fn hoop(fall: Fall, lean: F64, up: F64, flare: F64 = 0.0) -> List<Point> {
  angle = lean * tau / 4.0
  radius = foot_radius + (top_radius - foot_radius) * up / F64(fall.height) + flare
  ring(radius, (ahead, aside) => {
    behind = foot_radius - ahead
    hinge = foot_radius + lean * (0.48 - foot_radius)
    (x, y) = along(aim_of(fall), hinge - behind * angle.cos() + up * angle.sin(), aside: aside)
    Point { x, y, z: plinth_height * (1.0 - lean) + behind * angle.sin() + up * angle.cos() }
  })
}

// A mound with loose bricks on it. `bounce` runs from 0 to 1 while the bricks are in the air.
pub fn heap(cell: Cell, loads: Int, bounce: F64) -> List<Solid> {
  if loads == 0 { return [] }
  middle = center_of(cell)
  (radius, height) = (min(0.2 + 0.09 * F64(loads), 0.5), 0.085 * F64(loads))
  mound =
    loft(level_ring(middle, radius, 0.0), level_ring(middle, radius * 0.3, height), rgb(0x96503a))
  var solids: List<Solid> = [mound], rng = random.new(cell.row * 100 + cell.column)
  for _ in 0..loads * 5 {
    (angle, out) = (tau * rng.float(), rng.float().sqrt())
    reach = out * min(radius + 0.06, 0.42)
    hop = (0.2 + 0.7 * rng.float()) * 4.0 * bounce * (1.0 - bounce)
    rest = height * ((1.0 - reach / radius) / 0.7).clamp(0.0, 1.0)
    spot = middle.plus(Point { x: reach * angle.cos(), y: reach * angle.sin(), z: rest + hop })
    floor = rectangle(spot, 0.19, 0.1, turn: tau * rng.float() + 3.0 * bounce)
    solids.push(block(floor, 0.075, colors.brick.lit(0.9 + 0.4 * rng.float())))
  }

  solids
}

test "a falling chimney stays over its own squares, and lands along all of them" (fall: Fall) {
  base = center_of(fall.base)
  way = Point { x: F64(fall.heading.across), y: F64(fall.heading.down) }
  length = F64(fall.height)
  for step in 0..=10 {
    lean = F64(step) / 10.0
    for point in hoop(fall, lean, 0.0) + hoop(fall, lean, length + 0.01, flare: 0.08) {
      offset = point.minus(base)
      expect -0.5 < offset.dot(way) < length + 0.5 and offset.cross(way).z.abs() < 0.5
      expect point.z > -0.001
    }
  }

  expect hoop(fall, 1.0, length).all(point => point.minus(base).dot(way) > length and point.z < 0.6)
}
