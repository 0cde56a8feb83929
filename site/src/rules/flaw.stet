// The reasons that a placement can fail, each of which a person could check on the map.
import ./fall { Fall }
import ./grid { Cell }
import ./yard { Measure, Yard, is_answer, rubble_on }

pub type Flaw =
  | leaves_map
  | hits_shed(shed: Cell)
  | stands_on(measure: Measure)
  | clashes(other: Fall)
  | overloads(measure: Measure)
  | crowds_out(chimney: Int)
  | starves(measure: Measure, most: Int)

// Whether `falls` is an answer that keeps every chimney where `known` has it.
pub spec fn completes(yard: Yard, known: [Fall?], falls: [Fall]) -> Bool {
  is_answer(yard, falls)
    and known.size == falls.size
    and (every i in 0..known.size { known[i] is none or known[i] == some(falls[i]) })
}

// Finds a flaw that shows without a thought for the chimneys that are still to place.
pub fn plain_flaw(yard: Yard, known: [Fall?], fall: Fall) -> Flaw? {
  if not fall.is_within(yard.side) { return :leaves_map }
  if yard.shed_under(fall) is some(shed) { return :hits_shed(shed) }
  if yard.measures.first_where(it => it.cell == fall.base and it.total > 0) is some(measure) {
    return :stands_on(measure)
  }

  for placed in known {
    if placed is some(other) and not fall.is_clear_of(other) { return :clashes(other) }
  }

  for measure in yard.measures {
    loads = fall.loads_on(measure.cell)
    if loads > 0 and loads + rubble_on(known, measure.cell) > measure.total {
      return :overloads(measure)
    }
  }

  none
}
