// What a player can write on the map in pencil, and which placements that rules out.
import json { Json }
import ./fall { Fall }
import ./grid { Cell }
import ./yard { Yard }

pub table Note | label: Str {
  no_base      | "no base"
  no_rubble    | "no rubble"
  empty        | "empty"
}

Note is Json

pub type Mark = strike(fall: Fall) | note(cell: Cell, note: Note)
Mark is Json

pub fn Mark.rules_out(self, fall: Fall) -> Bool {
  claim result == is_against(self, fall)

  match self {
    :strike(struck) => struck == fall
    :note(cell, :no_base) => fall.base == cell
    :note(cell, :no_rubble) => fall.loads_on(cell) > 0
    :note(cell, :empty) => fall.touches(cell)
  }
}

// A note is against a placement that stands on its square, one that puts rubble there, or either.
pub spec fn is_against(mark: Mark, fall: Fall) -> Bool {
  mark == :strike(fall)
    or (mark is :note(cell, note)
      and ((cell == fall.base and note != :no_rubble)
        or (fall.loads_on(cell) > 0 and note != :no_base)))
}

pub fn is_ruled_out(marks: [Mark], fall: Fall) -> Bool { marks.any(mark => mark.rules_out(fall)) }

// Whether a mark makes sense in a yard, whatever is laid there.
pub fn Mark.suits(self, yard: Yard) -> Bool {
  match self {
    :strike(fall) => yard.heights.has(fall.height) and yard.has_room_for(fall)
    :note(cell, _) => takes_a_note(yard, cell)
  }
}

pub fn takes_a_note(yard: Yard, cell: Cell) -> Bool {
  cell.column < yard.side
    and cell.row < yard.side
    and not yard.sheds.has(cell)
    and not yard.measures.any(measure => measure.cell == cell)
}

pub fn Mark.is_on(self, square: Cell) -> Bool { self is :note(cell, _) and cell == square }

// Whether two marks are the same strike, or are notes on the same square.
pub fn Mark.overlaps(self, other: Mark) -> Bool {
  self == other or (self is :note(cell, _) and other.is_on(cell))
}

pub fn note_on(marks: [Mark], cell: Cell) -> Note? {
  if marks.first_where(mark => mark.is_on(cell)) is some(:note(_, note)) { note } else { none }
}

pub fn notes_among(marks: [Mark]) -> List<(Cell, Note)> {
  marks.filter_map(mark => if mark is :note(cell, note) { some((cell, note)) } else { none })
}

pub table note_after(note: Note?) -> Note? {
  none             => :no_base
  some(:no_base)   => :no_rubble
  some(:no_rubble) => :empty
  some(:empty)     => none
}
