// The parts of a yard that never change: its ground and its sheds.
import browser
import math { tau }
import random
import ../rules/grid { Cell, Side }
import ./brush { Brush }
import ./colors { rgb }
import ./solid { Solid, block, loft, rectangle }
import ./space { Point, center_of, verge }

const wall_height = 0.46
const roof_colors = [rgb(0x66788a), rgb(0x587a70), rgb(0x737084)]

// Draws the ground, with the shadows that these solids cast on it.
pub fn draw_ground(brush: Brush, solids: [Solid]) {
  side = brush.camera.side
  span = F64(side) + 2.0 * verge
  middle = Point { x: F64(side) / 2.0, y: F64(side) / 2.0, z: -0.45 }
  block(rectangle(middle, span, span), 0.45, colors.soil).draw(brush)
  brush.on_ground(() => {
    brush.pen.begin_path()
    brush.pen.rect(-verge, -verge, span, span)
    brush.fill(colors.grass)
    brush.pen.clip()
    draw_tufts(brush, side)
    draw_squares(brush, side)
    draw_margins(brush, side)
    solid.draw_shadows(brush, solids)
  })
}

fn draw_squares(brush: Brush, side: Side) {
  var rng = random.new(side)
  for cell in grid.all_cells(side) {
    brush.pen.begin_path()
    brush.pen.rect(cell.column, cell.row, 1, 1)
    brush.fill(colors.clay.lit(if (cell.column + cell.row) % 2 == 0 { 1.02 } else { 0.985 }))
    brush.stroke(colors.clay.lit(0.84), 0.018)
    for _ in 0..4 {
      grit = center_of(cell).plus(Point { x: rng.float() - 0.5, y: rng.float() - 0.5 }.times(0.85))
      brush.circle(grit.x, grit.y, 0.008 + 0.014 * rng.float())
      brush.fill(colors.soil, opacity: 0.2)
    }
  }
}

fn draw_margins(brush: Brush, side: Side) {
  for line in 0..side {
    along = F64(line) + 0.5
    brush.label(grid.column_letters[line], along, -verge / 2.0, 0.3, colors.paper)
    brush.label("{line + 1}", -verge / 2.0, along, 0.3, colors.paper)
  }
}

fn draw_tufts(brush: Brush, side: Side) {
  var rng = random.new(side)
  brush.pen.begin_path()
  for _ in 0..side * side * 14 {
    (x, y) = (rng.float() * (F64(side) + 2.0) - 1.0, rng.float() * (F64(side) + 2.0) - 1.0)
    if 0.0 < x < F64(side) and 0.0 < y < F64(side) { continue }
    brush.outline([(x - 0.04, y - 0.06), (x, y + 0.02), (x + 0.04, y - 0.08), (x, y - 0.01)])
  }

  brush.fill(colors.grass.lit(1.25))
}

// A shed's roof, and the way that it runs, depend only on where it stands.
pub fn shed(cell: Cell) -> List<Solid> {
  middle = center_of(cell).plus(Point { y: 0.1 })
  turn = if (cell.column + cell.row * 2) % 3 == 0 { tau / 4.0 } else { 0.0 }
  front = middle.plus(Point { y: if turn == 0.0 { 0.27 } else { 0.33 } })
  slate = roof_colors[(cell.column + cell.row) % roof_colors.size]
  walls = block(rectangle(middle, 0.66, 0.54, turn: turn), wall_height, rgb(0xfff1da))
  door = block(rectangle(front.plus(Point { x: -0.1 }), 0.15, 0.02), 0.32, colors.soil)
  pane = block(rectangle(front.plus(Point { x: 0.12, z: 0.17 }), 0.13, 0.02), 0.14, slate)
  [walls, door, pane] + List.filled_by(3, course => {
    shade = if course == 1 { 1.1 } else { 1.0 }
    loft(roof_ring(middle, turn, course), roof_ring(middle, turn, course + 1), slate.lit(shade))
  })
}

// The lower edge of a course of slates. The edge above the third course is the ridge.
fn roof_ring(middle: Point, turn: F64, course: Int) -> List<Point> {
  up = F64(course) / 3.0
  level = middle.plus(Point { z: wall_height + 0.26 * up })
  rectangle(level, 0.78 - 0.24 * up, 0.62 - 0.59 * up, turn: turn)
}
