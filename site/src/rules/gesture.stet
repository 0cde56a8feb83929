// Turns the squares that a player points at into a fall.
import ./fall { Fall, Height }
import ./grid { Cell, Heading }

// A line from a base, which may be of a length that no chimney has.
pub data Aim { base: Cell, heading: Heading, length: Int }

// A target that's off to one side counts as being on the nearer of the base's row and column.
pub fn aim_at(base: Cell, target: Cell) -> Aim? {
  across = target.column - base.column
  down = target.row - base.row
  if across == 0 and down == 0 { return none }
  if across.abs() >= down.abs() {
    Aim { base, heading: if across > 0 { :east } else { :west }, length: across.abs() }
  } else {
    Aim { base, heading: if down > 0 { :south } else { :north }, length: down.abs() }
  }
}

pub fn aim_of(fall: Fall) -> Aim {
  Aim { base: fall.base, heading: fall.heading, length: fall.height }
}

pub fn Aim.fall(self) -> Fall? {
  Fall { base: @base, heading: @heading, height: try Height.of(@length) }
}

pub fn are_in_line(a: Cell, b: Cell) -> Bool { a.column == b.column or a.row == b.row }
