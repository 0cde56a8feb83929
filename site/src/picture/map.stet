// The yard from above, as it looks while it's being solved.
import browser
import ../rules/fall { Fall }
import ../rules/gesture { Aim }
import ../rules/grid { Cell }
import ../rules/marks { Mark }
import ../rules/yard { Plan, Yard, rubble_on }
import ./arrows
import ./brush { Brush }
import ./chalk
import ./colors { paint_for }
import ./heights
import ./markers { draw_marker }
import ./notes { draw_note }
import ./scenery
import ./space { Point, center_of, map_camera }

const corner = Point { x: 0.3, y: 0.3 }

pub data MapPicture {
  yard: Yard,
  plan: Plan,
  // A base that has been chosen, and the falls that could be made from it.
  anchor: Cell? = none,
  targets: List<Fall> = [],
  // A line where no chimney can lie, and the square that's to blame.
  wrong: Aim? = none,
  culprit: Cell? = none,
  cursor: Cell? = none,
  // The placements that a page of a hint rules out, and those that it or the pencil leaves.
  failing: List<Fall> = [],
  surviving: List<Fall> = [],
  // If one of the failing placements is singled out, the rest are drawn faintly.
  singled_out: Fall? = none,
  // A fall that isn't in the plan, but whose rubble is counted for the sake of argument.
  supposed: Fall? = none,
  // Of these, only the notes are drawn.
  marks: List<Mark> = [],
  struck: List<Fall> = [],
  // The marker that's being studied, in which case the surviving placements show their heights.
  studied: Cell? = none,
  // A placement that's drawn in full, but whose rubble isn't counted.
  sketch: Fall? = none,
}

pub fn MapPicture.draw(self, pen: CanvasRenderingContext2D) {
  brush = Brush { pen, camera: map_camera(@yard.side) }
  sheds = @yard.sheds.sorted_by(cell => cell.row).flat_map(scenery.shed)
  scenery.draw_ground(brush, sheds)
  for solid in sheds { solid.draw(brush) }
  brush.on_ground(() => @draw_plan(brush))
  @draw_markers(brush)
  @draw_notes(brush)
  brush.on_ground(() => @draw_pointers(brush))
}

fn MapPicture.falls(self) -> List<Fall> { @plan.filter_map(placed => placed) }

fn MapPicture.rubble_on(self, cell: Cell) -> Int { rubble_on(@plan + [@supposed], cell) }

fn MapPicture.tiled(self) -> List<Fall> {
  if @studied is none { [] } else { @surviving }
}

// The corner in which a marker or a note makes way for a square's heights, beside their arrow.
fn MapPicture.corner_by_tiles(self, cell: Cell) -> Point? {
  heading = (try @tiled().first_where(fall => fall.base == cell)).heading
  Point {
    x: if heading == :west { -0.36 } else { 0.36 },
    y: if heading == :north { -0.36 } else { 0.36 },
  }
}

fn MapPicture.draw_plan(self, brush: Brush) {
  if @studied is some(cell) {
    brush.square(center_of(cell), 0.95)
    brush.fill(colors.yellow)
    brush.stroke(colors.graphite, 0.05)
  }

  for fall in @falls() { chalk.draw_fall(brush, fall) }
  if @sketch is some(fall) { chalk.draw_sketch(brush, fall) }
  if @wrong is some(line) {
    // A line that's too short for any chimney is most likely on its way to being longer.
    color = if line.fall() is none { colors.soil } else { colors.bad }
    chalk.draw_dashes(brush, line, color)
    chalk.draw_base(brush, line.base, color, "{line.length}")
  } else if @anchor is some(base) {
    chalk.draw_base(brush, base, colors.soil, "?")
  }

  for fall in @falls() {
    chalk.draw_base(brush, fall.base, paint_for(fall.height), "{fall.height}")
  }

  for cell in grid.all_cells(@yard.side) {
    if @yard.measures.any(measure => measure.cell == cell) { continue }
    chalk.draw_loads(brush, cell, @rubble_on(cell))
  }
}

fn MapPicture.draw_markers(self, brush: Brush) {
  for measure in @yard.measures {
    // A marker shrinks into the corner of its square to make way for a base.
    is_on_base =
      @falls().any(fall => fall.base == measure.cell) or @wrong?.base == some(measure.cell)
    (nudge, size) = if @corner_by_tiles(measure.cell) is some(spot) {
      (spot, 0.5)
    } else if is_on_base {
      (corner, 0.6)
    } else {
      (Point {}, 1.0)
    }

    brush.facing(center_of(measure.cell).plus(nudge), size, () => {
      draw_marker(brush, measure.total, @rubble_on(measure.cell))
    })
  }
}

fn MapPicture.draw_notes(self, brush: Brush) {
  for mark in @marks {
    :note(cell, note) = mark else continue

    // A note shrinks into the corner too, where it's clear of a base's number and of the bricks.
    is_covered = @falls().any(fall => fall.touches(cell))
      or @anchor == some(cell)
      or @wrong?.base == some(cell)
    (nudge, size) = if @corner_by_tiles(cell) is some(spot) {
      (spot, 0.1)
    } else if is_covered {
      (corner, 0.125)
    } else {
      (Point {}, 0.18)
    }

    brush.facing(center_of(cell).plus(nudge), size, () => draw_note(brush, note))
  }
}

fn MapPicture.draw_pointers(self, brush: Brush) {
  // Hundreds of arrows at full size would hide the map.
  size = if @failing.size > 60 { 0.55 } else { 1.0 }
  opacity = if @singled_out is none { 1.0 } else { 0.4 }
  for fall in @failing {
    arrows.draw_arrow(brush, fall, colors.bad, size: size, opacity: opacity)
  }

  if @singled_out is some(fall) { arrows.draw_arrow(brush, fall, colors.bad) }
  for fall in @surviving { arrows.draw_arrow(brush, fall, colors.ink) }
  for fall in @struck { arrows.draw_crossed_arrow(brush, fall) }
  heights.draw_tiles(brush, @tiled(), @sketch)
  if @sketch is some(fall) { chalk.draw_target(brush, fall) }
  for fall in @targets { chalk.draw_target(brush, fall) }
  if @cursor is some(cell) { chalk.draw_frame(brush, cell, colors.ink, 0.03) }
  if @culprit is some(cell) { chalk.draw_frame(brush, cell, colors.bad, 0.07) }
}
