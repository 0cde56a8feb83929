// The yard from above, as it looks while it's being solved.
import browser
import ../rules/fall { Fall }
import ../rules/gesture { Aim }
import ../rules/grid { Cell }
import ../rules/marks { Mark }
import ../rules/yard { Plan, Yard, rubble_on }
import ./arrows
import ./brush { Brush }
import ./chalk
import ./colors { paint_for }
import ./markers { draw_marker }
import ./notes { draw_note }
import ./scenery
import ./space { Point, center_of, map_camera }

pub data MapPicture {
  yard: Yard,
  plan: Plan,
  // A base that has been chosen, and the falls that could be made from it.
  anchor: Cell? = none,
  targets: List<Fall> = [],
  // A line where no chimney can lie, and the square that's to blame.
  wrong: Aim? = none,
  culprit: Cell? = none,
  cursor: Cell? = none,
  // The placements that a page of a hint rules out, and those that it leaves.
  failing: List<Fall> = [],
  surviving: List<Fall> = [],
  // If one of the failing placements is singled out, the rest are drawn faintly.
  singled_out: Fall? = none,
  // A fall that isn't in the plan, but whose rubble is counted for the sake of argument.
  supposed: Fall? = none,
  // Of these, only the notes are drawn.
  marks: List<Mark> = [],
}

pub fn MapPicture.draw(self, pen: CanvasRenderingContext2D) {
  brush = Brush { pen, camera: map_camera(@yard.side) }
  sheds = @yard.sheds.sorted_by(cell => cell.row).flat_map(scenery.shed)
  scenery.draw_ground(brush, sheds)
  for solid in sheds { solid.draw(brush) }
  brush.on_ground(() => @draw_plan(brush))
  @draw_markers(brush)
  @draw_notes(brush)
  brush.on_ground(() => @draw_pointers(brush))
}

fn MapPicture.falls(self) -> List<Fall> { @plan.filter_map(placed => placed) }

fn MapPicture.rubble_on(self, cell: Cell) -> Int { rubble_on(@plan + [@supposed], cell) }

fn MapPicture.draw_plan(self, brush: Brush) {
  for fall in @falls() { chalk.draw_fall(brush, fall) }
  if @wrong is some(line) {
    // A line that's too short for any chimney is most likely on its way to being longer.
    color = if line.fall() is none { colors.soil } else { colors.bad }
    chalk.draw_dashes(brush, line, color)
    chalk.draw_base(brush, line.base, color, "{line.length}")
  } else if @anchor is some(base) {
    chalk.draw_base(brush, base, colors.soil, "?")
  }

  for fall in @falls() {
    chalk.draw_base(brush, fall.base, paint_for(fall.height), "{fall.height}")
  }

  for cell in grid.all_cells(@yard.side) {
    if @yard.measures.any(measure => measure.cell == cell) { continue }
    chalk.draw_loads(brush, cell, @rubble_on(cell))
  }
}

fn MapPicture.draw_markers(self, brush: Brush) {
  for measure in @yard.measures {
    // A marker shrinks into the corner of its square to make way for a base.
    is_on_base =
      @falls().any(fall => fall.base == measure.cell) or @wrong?.base == some(measure.cell)
    (nudge, size) = if is_on_base { (0.3, 0.6) } else { (0.0, 1.0) }
    brush.facing(center_of(measure.cell).plus(Point { x: nudge, y: nudge }), size, () => {
      draw_marker(brush, measure.total, @rubble_on(measure.cell))
    })
  }
}

fn MapPicture.draw_notes(self, brush: Brush) {
  for mark in @marks {
    :note(cell, note) = mark else continue

    // A note shrinks into the corner too, where it's clear of a base's number and of the bricks.
    is_covered = @falls().any(fall => fall.touches(cell))
    (nudge, size) = if is_covered { (0.3, 0.125) } else { (0.0, 0.18) }
    brush.facing(
      center_of(cell).plus(Point { x: nudge, y: nudge }),
      size,
      () => draw_note(brush, note),
    )
  }
}

fn MapPicture.draw_pointers(self, brush: Brush) {
  // Hundreds of arrows at full size would hide the map.
  size = if @failing.size > 60 { 0.55 } else { 1.0 }
  opacity = if @singled_out is none { 1.0 } else { 0.4 }
  for fall in @failing {
    arrows.draw_arrow(brush, fall, colors.bad, size: size, opacity: opacity)
  }

  if @singled_out is some(fall) { arrows.draw_arrow(brush, fall, colors.bad) }
  for fall in @surviving { arrows.draw_arrow(brush, fall, colors.ink) }
  for fall in @targets { chalk.draw_target(brush, fall) }
  if @cursor is some(cell) { chalk.draw_frame(brush, cell, colors.ink, 0.03) }
  if @culprit is some(cell) { chalk.draw_frame(brush, cell, colors.bad, 0.07) }
}
