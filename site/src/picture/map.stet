// The yard from above, as it looks while it's being solved.
import browser
import ../yard { Plan, Yard, rubble_on }
import ./brush { Brush }
import ./markers { draw_marker }
import ./scenery
import ./space { center_of, map_camera }

pub data MapPicture { yard: Yard, plan: Plan }

pub fn MapPicture.draw(self, pen: CanvasRenderingContext2D) {
  brush = Brush { pen, camera: map_camera(@yard.side) }
  sheds = @yard.sheds.sorted_by(cell => cell.row).flat_map(scenery.shed)
  scenery.draw_ground(brush, sheds)
  for solid in sheds { solid.draw(brush) }
  for measure in @yard.measures {
    brush.facing(center_of(measure.cell), 1.0, () => {
      draw_marker(brush, measure.total, rubble_on(@plan, measure.cell))
    })
  }
}
