// What a player can write on the map in pencil, and which placements that rules out.
import ./fall { Fall }
import ./grid { Cell }

pub table Note | label: Str {
  no_base      | "no base"
  no_rubble    | "no rubble"
  empty        | "empty"
}

pub type Mark = strike(fall: Fall) | note(cell: Cell, note: Note)

pub fn Mark.rules_out(self, fall: Fall) -> Bool {
  claim result == is_against(self, fall)

  match self {
    :strike(struck) => struck == fall
    :note(cell, :no_base) => fall.base == cell
    :note(cell, :no_rubble) => fall.loads_on(cell) > 0
    :note(cell, :empty) => fall.touches(cell)
  }
}

// A note is against a placement that stands on its square, one that puts rubble there, or either.
pub spec fn is_against(mark: Mark, fall: Fall) -> Bool {
  mark == :strike(fall)
    or (mark is :note(cell, note)
      and ((cell == fall.base and note != :no_rubble)
        or (fall.loads_on(cell) > 0 and note != :no_base)))
}

pub fn is_ruled_out(marks: [Mark], fall: Fall) -> Bool { marks.any(mark => mark.rules_out(fall)) }
