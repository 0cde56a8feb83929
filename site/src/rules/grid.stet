// The squares of a map, and the ways to go from one to the next.

import json { Json }

pub const longest_side = 10

pub type Side = Int where 1 <= it <= longest_side
pub type Line = Int where 0 <= it < longest_side

// Columns count from the west, and rows from the north.
pub data Cell { column: Line, row: Line }
Cell is Json

pub table Heading | across: Int | down: Int {
  north           | 0           | -1
  east            | 1           | 0
  south           | 0           | 1
  west            | -1          | 0
}

Heading is Json

pub const column_letters = ["A", "B", "C", "D", "E", "F", "G", "H", "I", "J"]

// The name that the map's margins give a square, such as "C4".
pub fn Cell.name(self) -> Text { "{column_letters[@column]}{@row + 1}" }

// Returns none if there's no such square on a map with this side.
pub fn cell_at(column: Int, row: Int, side: Side) -> Cell? {
  if 0 <= column < side and 0 <= row < side { Cell { column, row } } else { none }
}

// Every square of a map, in reading order.
pub fn all_cells(side: Side) -> List<Cell> {
  claim result.size == side * side
  claim every at, cell in result { not result[..at].has(cell) }
  claim every cell: Cell { result.has(cell) == (cell.column < side and cell.row < side) }

  var cells = List<Cell>()
  for row in 0..side {
    invariant cells.size == row * side

    for column in 0..side {
      invariant every cell: Cell {
        cells.has(cell)
          == (cell.column < side and (cell.row < row or (cell.row == row and cell.column < column)))
      }

      cells.push(Cell { column, row })
    }
  }

  cells
}

expect Cell { column: 2, row: 3 }.name() == "C4"
expect all_cells(2).map(cell => cell.name()) == ["A1", "B1", "A2", "B2"]
expect cell_at(6, 0, 6) is none and cell_at(0, -1, 6) is none
