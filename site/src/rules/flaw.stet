// The reasons that a placement can fail, each of which a person could check on the map.
import ./fall { Fall }
import ./grid { Cell }
import ./yard { Measure, Yard, is_answer, rubble_on }

pub type Flaw =
  | leaves_map
  | hits_shed(shed: Cell)
  | stands_on(measure: Measure)
  | clashes(other: Fall)
  | overloads(measure: Measure)
  | crowds_out(chimney: Int)
  | starves(measure: Measure, most: Int)

// Whether `falls` is an answer that keeps every chimney where `known` has it.
pub spec fn completes(yard: Yard, known: [Fall?], falls: [Fall]) -> Bool {
  is_answer(yard, falls)
    and known.size == falls.size
    and (every i in 0..known.size { known[i] is none or known[i] == some(falls[i]) })
}

// Finds a flaw that shows without a thought for the chimneys that are still to place.
pub fn plain_flaw(yard: Yard, known: [Fall?], fall: Fall) -> Flaw? {
  if not fall.is_within(yard.side) { return :leaves_map }
  if yard.shed_under(fall) is some(shed) { return :hits_shed(shed) }
  if yard.measures.first_where(it => it.cell == fall.base and it.total > 0) is some(measure) {
    return :stands_on(measure)
  }

  for placed in known {
    if placed is some(other) and not fall.is_clear_of(other) { return :clashes(other) }
  }

  for measure in yard.measures {
    loads = fall.loads_on(measure.cell)
    if loads > 0 and loads + rubble_on(known, measure.cell) > measure.total {
      return :overloads(measure)
    }
  }

  none
}

// An answer's own falls never have a plain flaw.
pub proof fn answers_look_sound(yard: Yard, known: [Fall?], falls: [Fall], chimney: Int) {
  require completes(yard, known, falls) and 0 <= chimney < known.size and known[chimney] is none
  claim plain_flaw(yard, known, falls[chimney]) is none

  no_overload(yard, known, falls, chimney)
  prove every fall in falls { fall.loads_on(falls[chimney].base) == 0 }
  prove falls.sum(fall => fall.loads_on(falls[chimney].base)) == 0
}

// The known rubble and that of one more of an answer's falls never come to more than was measured.
pub proof fn no_overload(yard: Yard, known: [Fall?], falls: [Fall], chimney: Int) {
  require completes(yard, known, falls) and 0 <= chimney < known.size and known[chimney] is none
  claim every measure in yard.measures {
    falls[chimney].loads_on(measure.cell) + rubble_on(known, measure.cell) <= measure.total
  } by {
    known_rubble_fits(known.with_item_at(chimney, some(falls[chimney])), falls, measure.cell)
  }
}

proof fn known_rubble_fits(known: [Fall?], falls: [Fall], cell: Cell) {
  require known.size == falls.size
  require every i in 0..known.size { known[i] is none or known[i] == some(falls[i]) }
  claim rubble_on(known, cell) <= falls.sum(fall => fall.loads_on(cell))

  if known.size > 0 {
    known_rubble_fits(known[..known.size - 1], falls[..falls.size - 1], cell)
  }
}
