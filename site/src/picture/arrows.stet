// A hint or the pencil draws each placement as an arrowhead, at the edge of its base that it would
// fall over.
import browser
import ../rules/fall { Fall }
import ../rules/gesture { aim_of }
import ./brush { Brush }
import ./chalk { along }
import ./colors { Color }
import ./space { Point }

const reach = 0.45

pub fn draw_arrow(brush: Brush, fall: Fall, color: Color, size: F64 = 1.0, opacity: F64 = 1.0) {
  aim = aim_of(fall)
  (back, wing) = (0.37 - 0.1 * size, 0.13 * size)
  brush.polygon([
    along(aim, 0.37 + 0.1 * size),
    along(aim, back, aside: wing),
    along(aim, back, aside: -wing),
  ])
  brush.stroke(colors.paper, 0.04 * size, opacity: opacity)
  brush.fill(color, opacity: opacity)
}

// The cross is larger than the arrow, so that it can be seen on a phone.
pub fn draw_crossed_arrow(brush: Brush, fall: Fall) {
  draw_arrow(brush, fall, colors.ink, size: 1.2, opacity: 0.6)
  aim = aim_of(fall)
  brush.pen.begin_path()
  for aside in [-0.19, 0.19] {
    brush.outline([along(aim, 0.2, aside: aside), along(aim, 0.5, aside: -aside)])
  }

  brush.stroke(colors.bad, 0.045)
}

// The position of the fall whose arrow is nearest to a point, if any is within reach.
pub fn nearest(falls: [Fall], point: Point) -> Int? {
  middles = falls.map(fall => {
    (x, y) = along(aim_of(fall), 0.35)
    Point { x, y }
  })

  point.nearest_of(middles, reach)
}
