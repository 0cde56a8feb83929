// A surveyed brickworks, and what it takes to explain one.
import ./fall { Fall, Height }
import ./grid { Cell, Side }

pub data Measure { cell: Cell, total: Size }

// A chimney is known by its position in `heights`.
pub data Yard { side: Side, sheds: List<Cell>, measures: List<Measure>, heights: List<Height> }

// Where each of a yard's chimneys is thought to have fallen, if anywhere.
pub type Plan = List<Fall?>

pub fn Yard.empty_plan(self) -> Plan { @heights.map(_ => none) }

pub fn Yard.shed_under(self, fall: Fall) -> Cell? { @sheds.first_where(shed => fall.touches(shed)) }

// Whether a fall stays on the map and misses every shed.
pub fn Yard.has_room_for(self, fall: Fall) -> Bool {
  claim result == (fall.is_within(@side) and (every shed in @sheds { not fall.touches(shed) }))

  fall.is_within(@side) and not @sheds.any(shed => fall.touches(shed))
}

pub fn rubble_on(plan: [Fall?], cell: Cell) -> Int {
  claim result == plan.filter_map(placed => placed).sum(fall => fall.loads_on(cell))

  plan.sum(placed => if placed is some(fall) { fall.loads_on(cell) } else { 0 })
}

pub type Standing = short | exact | over

// How the rubble on a marker compares with what was measured there.
pub fn standing_of(total: Int, rubble: Int) -> Standing {
  claim (result == :short) == (rubble < total) and (result == :over) == (rubble > total)

  if rubble < total { :short } else if rubble == total { :exact } else { :over }
}

// The rules of the puzzle, as the brief gives them.
pub spec fn is_answer(yard: Yard, falls: [Fall]) -> Bool {
  // Each listed chimney is used once.
  falls.size == yard.heights.size
    and (every i in 0..falls.size { falls[i].height == yard.heights[i] })
    // No fall leaves the map, or touches a shed or another base.
    and (every fall in falls { fall.is_within(yard.side) })
    and (every fall in falls {
      every shed in yard.sheds { not fall.touches(shed) }
    })
    and (every i in 0..falls.size {
      every j in 0..falls.size { i == j or not falls[i].touches(falls[j].base) }
    })
    // The measured totals match exactly.
    and (every measure in yard.measures {
      falls.sum(fall => fall.loads_on(measure.cell)) == measure.total
    })
}

pub fn Yard.is_explained_by(self, falls: [Fall]) -> Bool {
  claim result == is_answer(self, falls)

  if falls.size != @heights.size { return false }
  for i, fall in falls {
    if fall.height != @heights[i] or not @has_room_for(fall) { return false }
    if not falls[..i].all(other => fall.is_clear_of(other)) { return false }
  }

  @measures.all(measure => falls.sum(fall => fall.loads_on(measure.cell)) == measure.total)
}

// Reads a square map, on which # is a shed, a number is a measurement and a dot is open ground.
pub fn read_map(map: Str, heights: [Height]) -> Yard? {
  rows = map.lines()
  side = try Side.of(rows.size)
  var yard = Yard { side, sheds: [], measures: [], heights }
  for row, line in rows {
    marks = line.words().list()
    if marks.size != side { return none }
    for column, mark in marks {
      cell = try grid.cell_at(column, row, side)
      match mark {
        "." => continue
        "#" => yard.sheds.push(cell)
        else => yard.measures.push(Measure { cell, total: try Size.of(try mark.to_int()) })
      }
    }
  }

  yard
}
