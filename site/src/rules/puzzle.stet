// A yard that's fit to be played: it has one answer, which a chain of hints can reach.
import ./deduction { next_deduction }
import ./fall { Fall }
import ./flaw { completes }
import ./progress { a_deduction_lasts, extends, has_deduction, is_deducible }
import ./yard { Plan, Yard, is_answer }

pub type Puzzle { pub readonly yard: Yard, pub readonly answer: List<Fall> }
  claim is_answer(@yard, @answer)
  claim every falls: List<Fall> {
    if is_answer(@yard, falls) { falls == @answer }
  }
  // Whichever chimneys are known, there's a deduction about one of the rest.
  claim every known: Plan {
    if completes(@yard, known, @answer) and known.has(none) { has_deduction(@yard, known, @answer) }
  }
  // A move, a save and a sentence all know a chimney by its height.
  claim every later in 0..@yard.heights.size {
    every earlier in 0..later { @yard.heights[earlier] != @yard.heights[later] }
  }

// Returns none if the yard has no answer, has several, or can't be solved without guessing.
pub fn solve(yard: Yard) -> Puzzle? {
  claim if result is some(puzzle) { puzzle.yard == yard }

  var known = yard.empty_plan()
  for _ in yard.heights {
    invariant every falls: List<Fall> {
      if is_answer(yard, falls) { completes(yard, known, falls) }
    }

    invariant every falls: List<Fall> {
      every plan: Plan {
        if completes(yard, plan, falls) { extends(plan, known) or has_deduction(yard, plan, falls) }
      }
    }

    found = try next_deduction(yard, known)
    prove every falls: List<Fall> {
      every plan: Plan {
        if completes(yard, plan, falls) and extends(plan, known) and plan[found.chimney] is none {
          is_deducible(yard, plan, found.chimney, falls[found.chimney])
        }
      }
    } by {
      a_deduction_lasts(yard, falls, known, plan, found.chimney, found.fall)
    }

    known[found.chimney] = found.fall
  }

  var answer = List<Fall>()
  for placed in known { answer.push(try placed) }
  if not yard.is_explained_by(answer) { return none }
  prove every later in 0..answer.size {
    every earlier in 0..later { yard.heights[earlier] != yard.heights[later] }
  } by {
    twins_can_swap(yard, answer, earlier, later)
  }

  Puzzle { yard, answer }
}

// Two chimneys of one height could change places, which would make a second answer.
proof fn twins_can_swap(yard: Yard, falls: [Fall], i: Int, j: Int) {
  require is_answer(yard, falls) and 0 <= i < j < falls.size

  spec swapped = falls.with_item_at(i, falls[j]).with_item_at(j, falls[i])
  claim if yard.heights[i] == yard.heights[j] {
    is_answer(yard, swapped) and swapped[i] != falls[i]
  }
}
