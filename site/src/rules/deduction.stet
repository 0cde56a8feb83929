// Pins a chimney down by ruling out every other way that it could have fallen.
import ./fall { Fall, all_falls }
import ./flaw { Flaw, completes, has_flaw, is_true }
import ./inquiry { Inquiry, is_impossible }
import ./progress { has_deduction, is_deducible }
import ./yard { Plan, Yard }

pub data Failure { fall: Fall, flaw: Flaw }

pub type Deduction {
  pub readonly yard: Yard,
  pub readonly known: Plan,
  pub readonly chimney: Int,
  pub readonly fall: Fall,
  pub readonly failures: List<Failure>,
}
  claim @known.size == @yard.heights.size
    and 0 <= @chimney < @known.size
    and @known[@chimney] is none
  // Every other placement of the chimney, from any square in any direction, has a reason.
  claim every other in all_falls(@yard.side, @yard.heights[@chimney]) {
    other == @fall or @failures.any(failure => failure.fall == other)
  }
  // None has two, so the hint's counts start from four placements for each square.
  claim @failures.size + 1 == 4 * @yard.side * @yard.side
  // Each reason is true of its placement, which is one of this chimney's.
  claim every failure in @failures {
    failure.fall.height == @yard.heights[@chimney]
      and is_true(@yard, @known, @chimney, failure.fall, failure.flaw)
  }
  // No placement that's said to fail is part of an answer.
  claim every failure in @failures { is_impossible(@yard, @known, @chimney, failure.fall) }
  // So any answer has the chimney where the deduction puts it.
  claim every falls: List<Fall> {
    if completes(@yard, @known, falls) { falls[@chimney] == @fall }
  }

// Returns none unless the chimney has exactly one placement without a flaw.
pub fn deduce(inquiry: Inquiry, chimney: Int) -> Deduction? {
  claim if result is some(found) { found.yard == inquiry.yard and found.known == inquiry.known }
  claim every falls: List<Fall> {
    if completes(inquiry.yard, inquiry.known, falls)
        and falls.get(chimney) is some(fall)
        and is_deducible(inquiry.yard, inquiry.known, chimney, fall) {
      result is not none
    }
  }

  if inquiry.known.get(chimney) is not some(none) { return none }
  var survivor: Fall? = none, failures = List<Failure>()
  placements = all_falls(inquiry.yard.side, inquiry.yard.heights[chimney])
  for at, fall in placements {
    invariant failures.size == if survivor is none { at } else { at - 1 }
    invariant if survivor is some(kept) {
      placements[..at].has(kept) and not has_flaw(inquiry.yard, inquiry.known, chimney, kept)
    }

    invariant every tried in placements[..at] {
      survivor == some(tried) or failures.any(failure => failure.fall == tried)
    }

    if inquiry.flaw_in(chimney, fall) is some(flaw) {
      failures.push(Failure { fall, flaw })
    } else {
      if survivor is not none { return none }
      survivor = fall
    }
  }

  Deduction { yard: inquiry.yard, known: inquiry.known, chimney, fall: try survivor, failures }
}

// Tries the chimneys that have the fewest options first, since they make for the shortest
// arguments.
pub fn next_deduction(yard: Yard, known: [Fall?]) -> Deduction? {
  require known.size == yard.heights.size
  claim if result is some(found) { found.yard == yard and found.known == known }
  claim every falls: List<Fall> {
    if completes(yard, known, falls) and has_deduction(yard, known, falls) { result is not none }
  }

  inquiry = Inquiry(yard, known)
  chimneys = List.filled_by(known.size, chimney => chimney)
  for chimney in chimneys.sorted_by(it => inquiry.options[it].size) {
    if deduce(inquiry, chimney) is some(found) { return found }
  }

  none
}
