// Convex solids, lit by one low sun.
import browser
import ./brush { Brush }
import ./colors { Color }
import ./space { Point }

const toward_sun = Point { x: -0.42, y: 0.3, z: 0.86 }

// Seen from outside, every face's corners go round the same way.
data Face { corners: List<Point>, normal: Point }

pub type Solid { pub readonly middle: Point, color: Color, faces: List<Face> }

// The solid between two rings that have the same number of corners.
pub fn loft(bottom: [Point], top: [Point], color: Color) -> Solid {
  var sum = Point {}
  for i, corner in bottom { sum = sum.plus(corner).plus(top[i]) }
  middle = sum.times(0.5 / F64(bottom.size))
  var faces: List<Face> = [face_of(bottom, middle), face_of(top, middle)]
  for i, corner in bottom {
    next = (i + 1) % bottom.size
    faces.push(face_of([corner, bottom[next], top[next], top[i]], middle))
  }

  Solid { middle, color, faces }
}

fn face_of(corners: [Point], inside: Point) -> Face {
  across = corners[1].minus(corners[0]).cross(corners[2].minus(corners[0]))
  normal = across.times(1.0 / max(across.dot(across).sqrt(), 1e-9))
  if normal.dot(corners[0].minus(inside)) >= 0.0 { return Face { corners, normal } }
  Face { corners: corners.reversed(), normal: normal.times(-1.0) }
}

// The corners of a level rectangle, turned about its middle.
pub fn rectangle(middle: Point, length: F64, width: F64, turn: F64 = 0.0) -> List<Point> {
  along = Point { x: turn.cos(), y: turn.sin() }.times(length / 2.0)
  across = Point { x: -turn.sin(), y: turn.cos() }.times(width / 2.0)
  [(-1.0, -1.0), (1.0, -1.0), (1.0, 1.0), (-1.0, 1.0)].map(
    ((a, b)) => middle.plus(along.times(a)).plus(across.times(b))
  )
}

pub fn block(floor: [Point], height: F64, color: Color) -> Solid {
  loft(floor, floor.map(corner => corner.plus(Point { z: height })), color)
}

pub fn Solid.draw(self, brush: Brush) {
  eye = brush.camera.toward_eye()
  for face in @faces {
    if face.normal.dot(eye) <= 0.0 { continue }
    shade = @color.lit(0.8 + 0.28 * face.normal.dot(toward_sun))
    brush.polygon(face.corners.map(corner => brush.camera.project(corner)))
    brush.fill(shade)

    // A stroke closes the hairline gaps between faces, which only show on something round.
    if @faces.size > 6 { brush.stroke(shade, 0.8) }
  }
}

// All the shadows are one shape, so that they're no darker where they overlap.
pub fn draw_shadows(brush: Brush, solids: [Solid]) {
  brush.pen.begin_path()
  for solid in solids {
    for face in solid.faces {
      if face.normal.dot(toward_sun) > 0.0 { brush.outline(face.corners.map(shadow_of)) }
    }
  }

  brush.fill(colors.ink, opacity: 0.2)
}

fn shadow_of(point: Point) -> (F64, F64) {
  shadow = point.minus(toward_sun.times(point.z / toward_sun.z))
  (shadow.x, shadow.y)
}
