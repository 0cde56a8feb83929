// The yard from above, as it looks while it's being solved.
import browser
import ../rules/fall { Fall }
import ../rules/gesture { Aim }
import ../rules/grid { Cell }
import ../rules/marks { Note }
import ../rules/yard { Plan, Yard, rubble_on }
import ./argument { Argument }
import ./brush { Brush }
import ./chalk
import ./colors { paint_for }
import ./markers { draw_marker }
import ./notes { draw_note }
import ./pencilling { Pencilling }
import ./scenery
import ./space { Point, center_of, map_camera }

pub data MapPicture { yard: Yard, plan: Plan, kind: MapKind, wrong: WrongLine? = none }

pub type MapKind = plan(Workings) | pencil(Workings, Pencilling) | hint(Argument)

// A line where no chimney can lie, and the square that's to blame.
pub data WrongLine { aim: Aim, culprit: Cell? = none }

// The player's notes and the move in hand, which a hint leaves off the map.
pub data Workings {
  notes: List<(Cell, Note)>,
  // A base that has been chosen, and the falls that could be made from it.
  anchor: Cell?,
  targets: List<Fall>,
  cursor: Cell?,
}

// How much of its square a marker or a note gets, and the size that each is then drawn at.
table Room | marker_size: F64 | note_size: F64 {
  whole    | 1.0              | 0.18
  corner   | 0.6              | 0.125
  by_tiles | 0.5              | 0.1
}

pub fn MapPicture.draw(self, pen: CanvasRenderingContext2D) {
  brush = Brush { pen, camera: map_camera(@yard.side) }
  sheds = @yard.sheds.sorted_by(cell => cell.row).flat_map(scenery.shed)
  scenery.draw_ground(brush, sheds)
  for solid in sheds { solid.draw(brush) }
  brush.on_ground(() => @draw_plan(brush))
  @draw_markers(brush)
  if @workings() is some(workings) { @draw_notes(brush, workings) }
  brush.on_ground(() => @draw_pointers(brush))
}

fn MapPicture.workings(self) -> read Workings? {
  match @kind {
    :plan(workings) | :pencil(workings, _) => workings
    :hint(_) => none
  }
}

fn MapPicture.falls(self) -> List<Fall> { @plan.filter_map(placed => placed) }

fn MapPicture.rubble_on(self, cell: Cell) -> Int {
  supposed = if @kind is :hint(argument) { argument.supposed } else { none }
  rubble_on(@plan + [supposed], cell)
}

fn MapPicture.draw_plan(self, brush: Brush) {
  if @kind is :pencil(_, pencilling) { pencilling.draw_highlight(brush) }
  for fall in @falls() { chalk.draw_fall(brush, fall) }
  if @kind is :pencil(_, pencilling) and pencilling.sketch is some(fall) {
    chalk.draw_sketch(brush, fall)
  }

  if @wrong?.aim is some(line) {
    // A line that's too short for any chimney is most likely on its way to being longer.
    color = if line.fall() is none { colors.soil } else { colors.bad }
    chalk.draw_dashes(brush, line, color)
    chalk.draw_base(brush, line.base, color, "{line.length}")
  } else if @workings()?.anchor is some(base) {
    chalk.draw_base(brush, base, colors.soil, "?")
  }

  for fall in @falls() {
    chalk.draw_base(brush, fall.base, paint_for(fall.height), "{fall.height}")
  }

  for cell in grid.all_cells(@yard.side) {
    if @yard.measures.any(measure => measure.cell == cell) { continue }
    chalk.draw_loads(brush, cell, @rubble_on(cell))
  }
}

// Where a marker or a note goes. It shrinks into a corner to make way for tiles with heights, for a
// wrong line's base, or for whatever else covers its square.
fn MapPicture.place_on(self, cell: Cell, is_covered: Bool) -> (Point, Room) {
  middle = center_of(cell)
  if @kind is :pencil(_, pencilling) and pencilling.corner_by_tiles(cell) is some(corner) {
    (middle.plus(corner), :by_tiles)
  } else if is_covered or @wrong?.aim.base == some(cell) {
    (middle.plus(Point { x: 0.3, y: 0.3 }), :corner)
  } else {
    (middle, :whole)
  }
}

fn MapPicture.draw_markers(self, brush: Brush) {
  for measure in @yard.measures {
    is_on_base = @falls().any(fall => fall.base == measure.cell)
    (spot, room) = @place_on(measure.cell, is_on_base)
    brush.facing(spot, room.marker_size, () => {
      draw_marker(brush, measure.total, @rubble_on(measure.cell))
    })
  }
}

// Unlike a marker, a note also makes way for bricks and for a chosen base.
fn MapPicture.draw_notes(self, brush: Brush, workings: Workings) {
  for (cell, note) in workings.notes {
    is_covered = @falls().any(fall => fall.touches(cell)) or workings.anchor == some(cell)
    (spot, room) = @place_on(cell, is_covered)
    brush.facing(spot, room.note_size, () => draw_note(brush, note))
  }
}

fn MapPicture.draw_pointers(self, brush: Brush) {
  match @kind {
    :plan(_) => {}
    :pencil(_, pencilling) => pencilling.draw_arrows(brush)
    :hint(argument) => argument.draw_arrows(brush)
  }

  if @workings() is some(workings) {
    for fall in workings.targets { chalk.draw_target(brush, fall) }
    if workings.cursor is some(cell) { chalk.draw_frame(brush, cell, colors.ink, 0.03) }
  }

  if @wrong?.culprit is some(cell) { chalk.draw_frame(brush, cell, colors.bad, 0.07) }
}
