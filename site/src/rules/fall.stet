// One chimney's fall, and the rubble that it leaves.
import json { Json }
import ./grid { Cell, Heading, Side }

// The shortest chimney still has a foot, a shaft and a tip, and the tallest fits on the largest
// map.
pub type Height = Int where 3 <= it < grid.longest_side
pub type Loads = Int where 0 <= it <= 3

// The chimney stood on `base`, and its rubble covers the next `height` squares.
pub data Fall { base: Cell, heading: Heading, height: Height }
Fall is Json

// How many squares ahead of the base a cell is. It's zero or less for a cell that isn't ahead.
fn Fall.steps_to(self, cell: Cell) -> Int {
  across = cell.column - @base.column
  down = cell.row - @base.row
  match @heading {
    :north if across == 0 => -down
    :south if across == 0 => down
    :east if down == 0 => across
    :west if down == 0 => -across
    else => 0
  }
}

// The loads on the square that's so many steps along a fall.
pub fn loads_at_step(step: Int, height: Height) -> Loads {
  if step < 1 or step > height { return 0 }
  if step == 1 { 3 } else if step == height { 1 } else { 2 }
}

pub fn Fall.loads_on(self, cell: Cell) -> Loads {
  claim (result == 3) == is_ahead(self, cell, 1)
  claim (result == 2) == (any step in 2..@height { is_ahead(self, cell, step) })
  claim (result == 1) == is_ahead(self, cell, @height)

  loads_at_step(@steps_to(cell), @height)
}

spec fn is_ahead(fall: Fall, cell: Cell, steps: Int) -> Bool {
  cell.column == fall.base.column + steps * fall.heading.across
    and cell.row == fall.base.row + steps * fall.heading.down
}

// Whether the base or any of the rubble is on this square.
pub fn Fall.touches(self, cell: Cell) -> Bool {
  claim result == (any step in 0..=@height { is_ahead(self, cell, step) })

  cell == @base or @loads_on(cell) > 0
}

pub fn Fall.is_within(self, side: Side) -> Bool {
  claim result == (every step in 0..=@height {
    0 <= @base.column + step * @heading.across < side
      and 0 <= @base.row + step * @heading.down < side
  })

  tip_column = @base.column + @height * @heading.across
  tip_row = @base.row + @height * @heading.down
  @base.column < side and @base.row < side and 0 <= tip_column < side and 0 <= tip_row < side
}

// Rubble may lie on rubble, but neither chimney may touch the other's base.
pub fn Fall.is_clear_of(self, other: Fall) -> Bool {
  claim result == (not @touches(other.base) and not other.touches(@base))

  @base != other.base and @loads_on(other.base) == 0 and other.loads_on(@base) == 0
}

// Of two falls that aren't clear of each other, the base that gets hit.
pub fn Fall.base_struck(self, other: Fall) -> Cell {
  claim if not @is_clear_of(other) {
    (result == other.base and @touches(result)) or (result == @base and other.touches(result))
  }

  if @touches(other.base) { other.base } else { @base }
}

// Every way that a chimney could fall from a square of the map, even if it would leave the map.
pub fn all_falls(side: Side, height: Height) -> List<Fall> {
  claim result.size == 4 * side * side
  claim every at, fall in result { not result[..at].has(fall) }
  claim every fall: Fall {
    result.has(fall) == (fall.height == height and fall.base.column < side and fall.base.row < side)
  }

  cells = grid.all_cells(side)
  var falls = List<Fall>()
  for at, base in cells {
    invariant falls.size == 4 * at
    invariant every fall: Fall {
      falls.has(fall) == (fall.height == height and cells[..at].has(fall.base))
    }

    falls.extend(falls_from(base, height))
  }

  falls
}

pub fn falls_from(base: Cell, height: Height) -> List<Fall> {
  claim result.size == 4
  claim every at, fall in result { not result[..at].has(fall) }
  claim every fall: Fall {
    result.has(fall) == (fall.base == base and fall.height == height)
  }

  Heading.all.map(heading => Fall { base, heading, height })
}
