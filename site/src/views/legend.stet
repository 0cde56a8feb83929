// What the signs for the three notes mean.
import ../picture/notes { lines_of }
import ../rules/marks { Note }

table meaning(note: Note) -> Str {
  :no_base   => "No chimney stood here."
  :no_rubble => "No rubble landed here."
  :empty     => "No base and no rubble."
}

pub view Legend() {
  <ul class="legend" aria-label="Notes">
    for note in Note.all {
      <li>
        <svg viewBox="-1.2 -1.2 2.4 2.4" aria-hidden="true">
          for at, line in lines_of(note) key at {
            <polyline points={line.map(((x, y)) => "{x},{y}").join(" ")}/>
          }
        </svg>
        <b>{note.label}</b>
        <small>{meaning(note)}</small>
      </li>
    }
  </ul>
}
