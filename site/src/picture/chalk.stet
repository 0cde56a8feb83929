// The player's plan, as it's marked out on the ground. Everything here is in the yard's
// coordinates.
import browser
import ../rules/fall { Fall }
import ../rules/gesture { Aim, aim_of }
import ../rules/grid { Cell }
import ./brush { Brush }
import ./colors { Color, paint_for }
import ./space { Point, center_of }

// The point that's so far along a line from the middle of its base, and so far to one side.
pub fn along(aim: Aim, ahead: F64, aside: F64 = 0.0) -> (F64, F64) {
  base = center_of(aim.base)
  (across, down) = (F64(aim.heading.across), F64(aim.heading.down))
  (base.x + across * ahead - down * aside, base.y + down * ahead + across * aside)
}

// The outline of a chimney lying down: broad at the foot, and with a collar at the tip.
fn silhouette(aim: Aim) -> List<(F64, F64)> {
  end = F64(aim.length) + 0.44
  edge = [(0.2, 0.37), (end - 0.2, 0.25), (end - 0.2, 0.33), (end, 0.33)]
  edge.map(((ahead, aside)) => along(aim, ahead, aside: aside))
    + edge.reversed().map(((ahead, aside)) => along(aim, ahead, aside: -aside))
}

pub fn draw_fall(brush: Brush, fall: Fall) {
  brush.polygon(silhouette(aim_of(fall)))
  brush.fill(paint_for(fall.height), opacity: 0.34)
  brush.stroke(paint_for(fall.height), 0.035)
}

// A line where no chimney lies.
pub fn draw_dashes(brush: Brush, aim: Aim, color: Color) {
  brush.polygon(silhouette(aim))
  brush.fill(color, opacity: 0.14)
  brush.pen.set_line_dash([0.12, 0.08])
  brush.stroke(color, 0.04)
  brush.pen.set_line_dash([0.0; 0])
}

// A fall that's only being thought about, so it has no solid base and no bricks.
pub fn draw_sketch(brush: Brush, fall: Fall) {
  draw_dashes(brush, aim_of(fall), paint_for(fall.height))
  brush.square(center_of(fall.base), 0.84)
  brush.fill(paint_for(fall.height), opacity: 0.34)
  brush.stroke(paint_for(fall.height), 0.05)
}

pub fn draw_base(brush: Brush, cell: Cell, color: Color, label: Str) {
  middle = center_of(cell)
  brush.square(middle.plus(Point { y: 0.04 }), 0.8)
  brush.fill(color.lit(0.6))
  brush.square(middle, 0.8)
  brush.fill(color)
  brush.square(middle, 0.56)
  brush.fill(color.lit(0.55))
  brush.stroke(color.lit(1.3), 0.03)
  brush.label(label, middle.x, middle.y, 0.38, colors.paper)
}

// Stacks up a brick for each load, in courses of two or three.
pub fn draw_loads(brush: Brush, cell: Cell, loads: Int) {
  per_course = if loads <= 4 { 2 } else { 3 }
  courses = loads.ceil_div(per_course)
  for load in 0..loads {
    course = load / per_course
    neighbors = min(per_course, loads - course * per_course)
    x = center_of(cell).x + (F64(load % per_course) - F64(neighbors - 1) / 2.0) * 0.25
    y = center_of(cell).y - (F64(course) - F64(courses - 1) / 2.0) * 0.16
    brush.pen.begin_path()
    brush.pen.round_rect(x - 0.11, y - 0.065, 0.22, 0.13, 0.02)
    brush.fill(colors.brick)
    brush.stroke(colors.paper, 0.018)
  }
}

// Marks a square where the tip of this fall would land.
pub fn draw_target(brush: Brush, fall: Fall) {
  (x, y) = along(aim_of(fall), F64(fall.height))
  brush.square(Point { x, y }, 0.84)
  brush.stroke(paint_for(fall.height), 0.05)
  brush.circle(x - 0.3, y - 0.3, 0.17)
  brush.fill(paint_for(fall.height))
  brush.label("{fall.height}", x - 0.3, y - 0.3, 0.24, colors.paper)
}

pub fn draw_frame(brush: Brush, cell: Cell, color: Color, width: F64) {
  brush.square(center_of(cell), 0.95)
  brush.stroke(color, width)
}
