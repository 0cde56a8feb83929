// The placements that the pencil shows. Nothing here is given the answer, only what's on the map.
import ./fall { Fall, Height, all_falls }
import ./flaw { Flaw, completes, plain_flaw }
import ./grid { Cell }
import ./marks { Mark, is_against, is_ruled_out }
import ./yard { Plan, Yard }

// What the pencil can study.
pub type Subject = chimney(Height) | marker(Cell)

// With the other chimneys where they lie, it stays on the map, touches no shed or base, has its own
// base left alone, and spoils no marker.
pub spec fn is_possible(yard: Yard, plan: [Fall?], fall: Fall) -> Bool {
  fall.is_within(yard.side)
    and (every shed in yard.sheds { not fall.touches(shed) })
    and (every placed in plan {
      if placed is some(other) and other.height != fall.height {
        not fall.touches(other.base) and not other.touches(fall.base)
      }
    })
    and (every measure in yard.measures {
      loads = fall.loads_on(measure.cell)
      (measure.cell != fall.base or measure.total == 0)
        and (loads == 0
          or loads + rubble_of_others(plan, fall.height, measure.cell) <= measure.total)
    })
}

spec fn rubble_of_others(plan: [Fall?], height: Height, cell: Cell) -> Int {
  plan.sum(placed => if placed is some(other) and other.height != height {
    other.loads_on(cell)
  } else {
    0
  })
}

pub spec fn is_open(yard: Yard, plan: [Fall?], marks: [Mark], fall: Fall) -> Bool {
  is_possible(yard, plan, fall) and (every mark in marks { not is_against(mark, fall) })
}

fn without(plan: [Fall?], height: Height) -> Plan {
  plan.map(placed => if placed?.height == some(height) { none } else { placed })
}

// Finds why a placement isn't possible, if it isn't. Where its own chimney lies is ignored.
pub fn obstacle(yard: Yard, plan: [Fall?], fall: Fall) -> Flaw? {
  claim (result is none) == is_possible(yard, plan, fall)

  plain_flaw(yard, without(plan, fall.height), fall)
}

// A chimney's open placements, in the reading order of their bases.
pub fn open_for(yard: Yard, plan: [Fall?], marks: [Mark], height: Height) -> List<Fall> {
  claim every fall: Fall {
    result.has(fall) == (fall.height == height and is_open(yard, plan, marks, fall))
  }

  // None comes twice, so the list's size is their count.
  claim every at, fall in result { not result[..at].has(fall) }

  all_falls(yard.side, height)
    .filter(fall => obstacle(yard, plan, fall) is none and not is_ruled_out(marks, fall))
}

// A chimney's placements that are possible, but have been struck out.
pub fn struck_for(yard: Yard, plan: [Fall?], marks: [Mark], height: Height) -> List<Fall> {
  claim every fall: Fall {
    result.has(fall)
      == (fall.height == height and marks.has(:strike(fall)) and is_possible(yard, plan, fall))
  }

  all_falls(yard.side, height)
    .filter(fall => obstacle(yard, plan, fall) is none and marks.has(:strike(fall)))
}

// The open placements of unlaid chimneys that would put rubble on a square.
pub fn reaching(yard: Yard, plan: [Fall?], marks: [Mark], cell: Cell) -> List<Fall> {
  claim every fall: Fall {
    result.has(fall)
      == (yard.heights.has(fall.height)
        and (every placed in plan { placed?.height != some(fall.height) })
        and fall.loads_on(cell) > 0
        and is_open(yard, plan, marks, fall))
  }

  unlaid = yard.heights.filter(height => not plan.any(placed => placed?.height == some(height)))
  open = unlaid.flat_map(height => open_for(yard, plan, marks, height))
  prove every fall: Fall {
    open.has(fall)
      == (unlaid.has(fall.height) and open_for(yard, plan, marks, fall.height).has(fall))
  }

  open.filter(fall => fall.loads_on(cell) > 0)
}

// The pencil never hides the truth from a player who has made no mistake.
pub proof fn the_answer_stays_open(yard: Yard, plan: Plan, marks: [Mark], answer: [Fall]) {
  require completes(yard, plan, answer)
  require every fall in answer { not is_ruled_out(marks, fall) }
  claim every fall in answer { open_for(yard, plan, marks, fall.height).has(fall) }
}
