// A yard that's fit to be played: it has one answer, which a chain of hints can reach.
import ./deduction { next_deduction }
import ./fall { Fall }
import ./flaw { completes }
import ./yard { Yard, is_answer }

pub type Puzzle { pub readonly yard: Yard, pub readonly answer: List<Fall> }
  claim is_answer(@yard, @answer)
  claim every falls: List<Fall> {
    if is_answer(@yard, falls) { falls == @answer }
  }

// Returns none if the yard has no answer, has several, or can't be solved without guessing.
pub fn solve(yard: Yard) -> Puzzle? {
  claim if result is some(puzzle) { puzzle.yard == yard }

  var known = yard.empty_plan()
  for _ in yard.heights {
    invariant every falls: List<Fall> {
      if is_answer(yard, falls) { completes(yard, known, falls) }
    }

    found = try next_deduction(yard, known)
    known[found.chimney] = found.fall
  }

  var answer = List<Fall>()
  for placed in known { answer.push(try placed) }
  if yard.is_explained_by(answer) { Puzzle { yard, answer } } else { none }
}
