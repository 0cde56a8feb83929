// Small yards and shorthand that the tests share.
import ./fall { Fall, Height }
import ./grid { Cell, Heading }
import ./puzzle { Puzzle, solve }
import ./yard { Yard }

pub fn cell(name: Str) -> Cell {
  grid.all_cells(grid.longest_side).first_where(it => it.name() == name)
    else panic("no such square")
}

pub fn fall_of(height: Height, base: Str, heading: Heading) -> Fall {
  Fall { base: cell(base), heading, height }
}

// Returns none if the tip is off even the largest map.
pub fn tip_of(fall: Fall) -> Cell? {
  grid.all_cells(grid.longest_side).first_where(square => fall.loads_on(square) == 1)
}

pub fn yard_of(map: Str, heights: [Height]) -> Yard {
  yard.read_map(map, heights) else panic("the map can't be read")
}

// The 3 fell south from C1 and the 4 fell east from A3, so they cross at C3.
pub fn crossing() -> Yard {
  map = """
    . . . . #
    . # 3 . .
    . 3 4 . 1
    . . . # .
    0 . . . .
    """
  yard_of(map, [3, 4])
}

pub fn crossing_answer() -> List<Fall> { [fall_of(3, "C1", :south), fall_of(4, "A3", :east)] }

pub fn crossing_puzzle() -> Puzzle { solve(crossing()) else panic("the sample can't be solved") }

// Draws a yard in the way that `yard_of` reads it.
pub fn map_of(yard: Yard) -> Text {
  marks = grid.all_cells(yard.side).map(square => mark_on(yard, square))
  marks.chunks(yard.side).map(row => row.join(" ")).join("\n")
}

fn mark_on(yard: Yard, square: Cell) -> Text {
  if yard.sheds.has(square) { return "#" }
  if yard.measures.first_where(it => it.cell == square) is some(it) { "{it.total}" } else { "." }
}
