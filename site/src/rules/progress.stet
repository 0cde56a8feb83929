// Proves that knowing more chimneys never spoils a deduction. That's why a yard that was solved in
// one order has a hint for a player who finds its chimneys in any other.
import ./fall { Fall, all_falls }
import ./flaw { Flaw, completes, fits, has_flaw, is_option, is_true, plain_flaw }
import ./grid { Cell }
import ./yard { Yard, rubble_on }

// Whether every placement of a chimney that isn't yet known has a flaw, apart from this one.
pub spec fn is_deducible(yard: Yard, known: [Fall?], chimney: Int, fall: Fall) -> Bool {
  known.get(chimney) == some(none)
    and yard.heights.get(chimney) is some(height)
    and (every other in all_falls(yard.side, height) {
      other == fall or has_flaw(yard, known, chimney, other)
    })
}

pub spec fn has_deduction(yard: Yard, known: [Fall?], answer: [Fall]) -> Bool {
  any chimney, fall in answer { is_deducible(yard, known, chimney, fall) }
}

pub spec fn extends(more: [Fall?], less: [Fall?]) -> Bool {
  more.size == less.size and (every i in 0..less.size { less[i] is none or less[i] == more[i] })
}

pub proof fn a_deduction_lasts(
  yard: Yard,
  answer: [Fall],
  less: [Fall?],
  more: [Fall?],
  chimney: Int,
  fall: Fall,
) {
  require completes(yard, more, answer) and extends(more, less) and more.get(chimney) == some(none)
  require is_deducible(yard, less, chimney, fall)
  claim is_deducible(yard, more, chimney, fall)

  prove every other: Fall {
    every flaw: Flaw {
      if is_true(yard, less, chimney, other, flaw) { has_flaw(yard, more, chimney, other) }
    }
  } by {
    a_flaw_lasts(yard, answer, less, more, chimney, other, flaw)
  }
}

proof fn a_flaw_lasts(
  yard: Yard,
  answer: [Fall],
  less: [Fall?],
  more: [Fall?],
  chimney: Int,
  fall: Fall,
  flaw: Flaw,
) {
  require completes(yard, more, answer) and extends(more, less) and more.get(chimney) == some(none)
  require is_true(yard, less, chimney, fall, flaw)
  claim has_flaw(yard, more, chimney, fall)

  if plain_flaw(yard, more, fall) is some(plain) {
    // A fall that no longer fits has a plain flaw, which may be a new one.
    prove is_true(yard, more, chimney, fall, plain)
  } else {
    fits_among_fewer(yard, less, more, fall)
    prove every other in 0..more.size {
      every option: Fall {
        if is_option(yard, more.with_item_at(chimney, some(fall)), other, option) {
          is_option(yard, less.with_item_at(chimney, some(fall)), other, option)
        }
      }
    } by {
      no_option_is_new(yard, answer, less, more, chimney, fall, other, option)
    }

    // One that still fits has the same flaw as before, since the other chimneys gain no options.
    prove is_true(yard, more, chimney, fall, flaw)
  }
}

proof fn no_option_is_new(
  yard: Yard,
  answer: [Fall],
  less: [Fall?],
  more: [Fall?],
  chimney: Int,
  fall: Fall,
  other: Int,
  option: Fall,
) {
  require completes(yard, more, answer) and extends(more, less) and more.get(chimney) == some(none)
  require fits(yard, more, fall)
  require is_option(yard, more.with_item_at(chimney, some(fall)), other, option)
  claim is_option(yard, less.with_item_at(chimney, some(fall)), other, option)

  before = less.with_item_at(chimney, some(fall))
  after = more.with_item_at(chimney, some(fall))
  if after[other] is none {
    fits_among_fewer(yard, before, after, option)
  } else if before[other] is none {
    // This chimney has become known. Its true fall was an option all along, since its rubble and
    // that of `fall` fit together even among more chimneys.
    prove every cell: Cell {
      rubble_on(before, cell) == rubble_on(less, cell) + fall.loads_on(cell)
    }

    prove extends(more, less.with_item_at(other, some(option)))

    prove every cell: Cell {
      rubble_on(less, cell) + option.loads_on(cell) <= rubble_on(more, cell)
    }

    prove every measure in yard.measures { rubble_on(more, measure.cell) <= measure.total }
    prove fits(yard, before, option)
  }
}

proof fn fits_among_fewer(yard: Yard, less: [Fall?], more: [Fall?], fall: Fall) {
  require extends(more, less) and fits(yard, more, fall)
  claim fits(yard, less, fall)

  prove every cell: Cell { rubble_on(less, cell) <= rubble_on(more, cell) }
}
