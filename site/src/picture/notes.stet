// The notes that a player has pencilled on squares.
import browser
import ../rules/marks { Note }
import ./brush { Brush }
import ./colors

// The lines of a note's sign, which is two units across. A square is the shape of a base, and a
// triangle that of a heap.
pub fn lines_of(note: Note) -> List<List<(F64, F64)>> {
  match note {
    :no_base => [[(-0.8, 0.8), (-0.8, -0.8), (0.8, -0.8), (0.8, 0.8), (-0.8, 0.8), (0.8, -0.8)]]
    :no_rubble => [[(-1.0, 0.75), (0.0, -0.95), (1.0, 0.75), (-1.0, 0.75)]]
    :empty => [[(-0.8, -0.8), (0.8, 0.8)], [(-0.8, 0.8), (0.8, -0.8)]]
  }
}

// Draws a note round the origin, with a pale edge so that it can be read on any paint.
pub fn draw_note(brush: Brush, note: Note) {
  brush.pen.begin_path()
  for line in lines_of(note) { brush.outline(line) }
  brush.pen.line_cap = :round
  brush.stroke(colors.paper, 0.75)
  brush.stroke(colors.graphite, 0.32)
}
