// The reasons that a placement can fail, each of which a person could check on the map.
import ./fall { Fall }
import ./grid { Cell }
import ./yard { Measure, Yard, is_answer, rubble_on }

pub type Flaw =
  | leaves_map
  | hits_shed(shed: Cell)
  | stands_on(measure: Measure)
  | clashes(other: Fall)
  | overloads(measure: Measure)
  | crowds_out(chimney: Int)
  | starves(measure: Measure, most: Int)

// Whether `falls` is an answer that keeps every chimney where `known` has it.
pub spec fn completes(yard: Yard, known: [Fall?], falls: [Fall]) -> Bool {
  is_answer(yard, falls)
    and known.size == falls.size
    and (every i in 0..known.size { known[i] is none or known[i] == some(falls[i]) })
}

// Whether a fall could join the known ones, with no thought for the chimneys that are still to
// place.
pub spec fn fits(yard: Yard, known: [Fall?], fall: Fall) -> Bool {
  yard.has_room_for(fall)
    and (every measure in yard.measures { measure.cell != fall.base or measure.total == 0 })
    and (every placed in known {
      if placed is some(other) { fall.is_clear_of(other) }
    })
    and (every measure in yard.measures {
      loads = fall.loads_on(measure.cell)
      loads == 0 or loads + rubble_on(known, measure.cell) <= measure.total
    })
}

// A known chimney has just its own fall, and any other has each fall of its height that fits.
pub spec fn is_option(yard: Yard, known: [Fall?], chimney: Int, fall: Fall) -> Bool {
  match known.get(chimney) {
    some(some(placed)) => fall == placed
    some(none) => yard.heights.get(chimney) == some(fall.height) and fits(yard, known, fall)
    none => false
  }
}

// Whether `falls` takes one option for each chimney, whether or not those suit each other.
pub spec fn is_choice(yard: Yard, known: [Fall?], falls: [Fall]) -> Bool {
  falls.size == known.size and (every i in 0..falls.size { is_option(yard, known, i, falls[i]) })
}

// What each flaw says about a chimney's falling this way, as someone would check it on the map.
pub spec fn is_true(yard: Yard, known: [Fall?], chimney: Int, fall: Fall, flaw: Flaw) -> Bool {
  if not 0 <= chimney < known.size { return false }
  supposed = known.with_item_at(chimney, some(fall))
  match flaw {
    :leaves_map => not fall.is_within(yard.side)
    :hits_shed(shed) => yard.sheds.has(shed) and fall.touches(shed)
    :stands_on(measure) =>
      yard.measures.has(measure) and measure.cell == fall.base and measure.total > 0
    :clashes(other) =>
      known.has(some(other)) and (fall.touches(other.base) or other.touches(fall.base))
    :overloads(measure) => yard.measures.has(measure)
      and fall.loads_on(measure.cell) > 0
      and fall.loads_on(measure.cell) + rubble_on(known, measure.cell) > measure.total
    :crowds_out(other) => supposed.get(other) == some(none)
      and (every option: Fall { not is_option(yard, supposed, other, option) })
    :starves(measure, most) => yard.measures.has(measure)
      and most < measure.total
      and (every falls: List<Fall> {
        if is_choice(yard, supposed, falls) { falls.sum(it => it.loads_on(measure.cell)) <= most }
      })
  }
}

pub spec fn has_flaw(yard: Yard, known: [Fall?], chimney: Int, fall: Fall) -> Bool {
  any flaw: Flaw { is_true(yard, known, chimney, fall, flaw) }
}

// Finds why a fall doesn't fit, if it doesn't.
pub fn plain_flaw(yard: Yard, known: [Fall?], fall: Fall) -> Flaw? {
  claim (result is none) == fits(yard, known, fall)
  claim if result is some(flaw) {
    every chimney in 0..known.size { is_true(yard, known, chimney, fall, flaw) }
  }

  if not fall.is_within(yard.side) { return :leaves_map }
  if yard.shed_under(fall) is some(shed) { return :hits_shed(shed) }
  if yard.measures.first_where(it => it.cell == fall.base and it.total > 0) is some(measure) {
    return :stands_on(measure)
  }

  for placed in known {
    if placed is some(other) and not fall.is_clear_of(other) { return :clashes(other) }
  }

  for measure in yard.measures {
    loads = fall.loads_on(measure.cell)
    if loads > 0 and loads + rubble_on(known, measure.cell) > measure.total {
      return :overloads(measure)
    }
  }

  none
}
