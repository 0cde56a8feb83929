// A puzzle and the player's plan for it. No move can put the plan outside the rules.
import ./deduction { Deduction, deduce, next_deduction }
import ./fall { Fall, Height }
import ./flaw { completes }
import ./grid { Cell }
import ./inquiry { Inquiry }
import ./lesson { Lesson }
import ./progress { is_deducible }
import ./puzzle { Puzzle }
import ./yard { Measure, Plan, Standing, is_answer, rubble_on, standing_of }

pub type Refusal = unlisted | leaves_map | hits_shed(shed: Cell) | clashes(other: Fall) | fixed

pub type Game {
  pub readonly puzzle: Puzzle,
  pub readonly plan: Plan,
  pub readonly is_fixed: List<Bool>,
}
  // Each listed chimney has one slot, so none can be used twice.
  claim @plan.size == @puzzle.yard.heights.size and @is_fixed.size == @plan.size
  claim every i, placed in @plan {
    if placed is some(fall) { fall.height == @puzzle.yard.heights[i] }
  }
  // No fall leaves the map, or touches a shed or another base.
  claim every placed in @plan {
    if placed is some(fall) { @puzzle.yard.has_room_for(fall) }
  }
  claim every i, placed in @plan {
    every j, other in @plan {
      if i != j and placed is some(fall) and other is some(rival) { not fall.touches(rival.base) }
    }
  }
  // A fixed chimney is where it really fell.
  claim every i, placed in @plan {
    if @is_fixed[i] { placed == some(@puzzle.answer[i]) }
  }

pub fn Game.new(take puzzle: Puzzle) -> Game {
  claim result.puzzle == old puzzle and result.plan.all(placed => placed is none)
  claim not result.is_fixed.has(true)

  plan = puzzle.yard.empty_plan()
  Game { puzzle, is_fixed: plan.map(_ => false), plan }
}

// Picks up a saved game. The save isn't trusted, so whatever breaks a rule is left out.
pub fn Game.resume(take puzzle: Puzzle, falls: [Fall], fixed: [Fall]) -> Game {
  claim result.puzzle == old puzzle

  // A sound save comes back whole.
  claim every saved: Game {
    if is_save_of(saved, old puzzle, falls, fixed) { result == saved }
  }

  // A chimney is laid only where the save lays it, and fixed only if the save fixes it there too.
  claim every i, placed in result.plan {
    if placed is some(fall) {
      falls.has(fall) and (fixed.has(fall) or not result.is_fixed[i])
    }
  }

  var game = Game(puzzle)
  for at, fall in falls {
    invariant game.puzzle == old puzzle and not game.is_fixed.has(true)
    invariant every placed in game.plan {
      if placed is some(laid) { falls.has(laid) }
    }

    invariant every saved: Game {
      if is_save_of(saved, old puzzle, falls, fixed) {
        every i, placed in saved.plan {
          game.plan[i] == if placed is some(laid) and falls[..at].has(laid) { placed } else { none }
        }
      }
    }

    game.place(fall) catch Refusal(_) { continue }
  }

  for at, fall in fixed {
    invariant game.puzzle == old puzzle
    invariant every i, placed in game.plan {
      if placed is some(laid) {
        falls.has(laid) and (fixed.has(laid) or not game.is_fixed[i])
      }
    }

    invariant every saved: Game {
      if is_save_of(saved, old puzzle, falls, fixed) {
        game.plan == saved.plan
          and (every i, right in game.puzzle.answer {
            game.is_fixed[i] == (saved.is_fixed[i] and fixed[..at].has(right))
          })
      }
    }

    if game.puzzle.answer.find(fall) is some(chimney) and game.plan[chimney] == some(fall) {
      game.settle(chimney)
    }
  }

  game
}

spec fn is_save_of(game: Game, puzzle: Puzzle, falls: [Fall], fixed: [Fall]) -> Bool {
  game.puzzle == puzzle and game.falls() == falls and game.fixed_falls() == fixed
}

pub fn Game.fixed_falls(self) -> List<Fall> {
  claim every fall: Fall {
    result.has(fall) == (any i, placed in @plan { placed == some(fall) and @is_fixed[i] })
  }

  @falls().filter(fall => @plan.find(some(fall)) is some(chimney) and @is_fixed[chimney])
}

pub fn Game.chimney_on(self, cell: Cell) -> Int? {
  claim every i, placed in @plan {
    (result == some(i)) == (placed is some(fall) and fall.base == cell)
  }

  claim if result is some(i) { 0 <= i < @plan.size }

  @plan.find_where(placed => placed is some(fall) and fall.base == cell)
}

// Whether a new fall takes this chimney's place: it's the same chimney, or is on the same base.
fn Game.gives_way(self, chimney: Int, to: Fall) -> Bool {
  not @is_fixed[chimney]
    and @plan[chimney] is some(fall)
    and (fall.height == to.height or fall.base == to.base)
}

// What each refusal says. A chimney that the fall would move or replace is no reason to refuse it.
spec fn is_reason(game: Game, fall: Fall, refusal: Refusal) -> Bool {
  yard = game.puzzle.yard
  match refusal {
    :unlisted => not yard.heights.has(fall.height)
    :leaves_map => not fall.is_within(yard.side)
    :hits_shed(shed) => yard.sheds.has(shed) and fall.touches(shed)
    :fixed => any i, height in yard.heights { height == fall.height and game.is_fixed[i] }
    :clashes(other) => any i, placed in game.plan {
      placed == some(other)
        and (game.is_fixed[i] or (other.height != fall.height and other.base != fall.base))
        and (fall.touches(other.base) or other.touches(fall.base))
    }
  }
}

// Says why a fall can't be added to the plan, if it can't.
pub fn Game.refusal(self, fall: Fall) -> Refusal? {
  claim if result is some(refusal) { is_reason(self, fall, refusal) }

  // A player who has made no mistake is never stopped from laying a chimney where it really fell.
  claim if @puzzle.yard.heights.find(fall.height) is some(i)
      and fall == @puzzle.answer[i]
      and not @is_fixed[i]
      and completes(@puzzle.yard, @plan, @puzzle.answer) {
    result is none
  }

  chimney = @puzzle.yard.heights.find(fall.height) else return :unlisted
  if @is_fixed[chimney] { return :fixed }
  if not fall.is_within(@puzzle.yard.side) { return :leaves_map }
  if @puzzle.yard.shed_under(fall) is some(shed) { return :hits_shed(shed) }
  for i, placed in @plan {
    if placed is some(other) and not @gives_way(i, fall) and not fall.is_clear_of(other) {
      return :clashes(other)
    }
  }

  none
}

// Lays the chimney of the fall's height there, even if it has to be moved from somewhere else.
pub fn Game.place(edit self, fall: Fall) {
  claim succeeds == ((old self).refusal(fall) is none)
  claim if fails { identical(self, old self) } else { @plan.has(some(fall)) }
  claim @puzzle == old @puzzle and @is_fixed == old @is_fixed
  claim every i, placed in old @plan {
    if placed is some(other) and other.height != fall.height and other.base != fall.base {
      @plan[i] == placed
    }
  }

  claim every i, placed in @plan {
    placed is none or placed == some(fall) or placed == (old @plan)[i]
  }

  if @refusal(fall) is some(reason) { fail reason }
  chimney = @puzzle.yard.heights.find(fall.height) else fail Refusal.unlisted
  var plan: Plan =
    List.filled_by(@plan.size, i => if @gives_way(i, fall) { none } else { @plan[i] })
  plan[chimney] = fall
  @plan = plan
}

// Takes a chimney off the map, unless a hint has fixed it.
pub fn Game.lift(edit self, chimney: Int) {
  require 0 <= chimney < @plan.size
  claim fails == old @is_fixed[chimney]
  claim @puzzle == old @puzzle and @is_fixed == old @is_fixed
  claim if fails {
    identical(self, old self)
  } else {
    @plan == (old @plan).with_item_at(chimney, none)
  }

  if @is_fixed[chimney] { fail Refusal.fixed }
  @plan[chimney] = none
}

pub fn Game.falls(self) -> List<Fall> { @plan.filter_map(placed => placed) }

pub fn Game.standing(self, measure: Measure) -> Standing {
  spec rubble = @falls().sum(fall => fall.loads_on(measure.cell))
  claim (result == :short) == (rubble < measure.total)
  claim (result == :exact) == (rubble == measure.total)
  claim (result == :over) == (rubble > measure.total)

  standing_of(measure.total, rubble_on(@plan, measure.cell))
}

pub fn Game.is_solved(self) -> Bool {
  claim result == (any falls: List<Fall> {
    is_answer(@puzzle.yard, falls) and (every i, placed in @plan { placed == some(falls[i]) })
  })

  @plan == @puzzle.answer.map(fall => some(fall))
}

// A player is never left with every chimney down and every marker green, but no finale.
pub proof fn green_markers_mean_solved(game: Game) {
  claim game.is_solved()
    == (game.plan.all(placed => placed is not none)
      and game.puzzle.yard.measures.all(it => game.standing(it) == :exact))

  if game.plan.all(placed => placed is not none) {
    falls = game.falls()
    prove falls.size == game.plan.size
      and (every i, placed in game.plan { placed == some(falls[i]) })
    prove game.puzzle.yard.measures.all(it => game.standing(it) == :exact)
      == is_answer(game.puzzle.yard, falls)
  }
}

// Starts a hint about a chimney that isn't yet right. Its argument builds on those that are.
// It's about the studied chimney if that one can be pinned down, which isn't so of every chimney.
pub fn Game.hint(self, studied: Height? = none) -> Lesson? {
  claim (result is none) == @is_solved()
  claim never panics
  claim terminates
  claim if result is some(lesson) {
    found = lesson.deduction
    lesson.page == 0
      and @can_rely_on(found)
      and found.fall == @puzzle.answer[found.chimney]
      and @plan[found.chimney] != some(found.fall)
      and (every i, placed in @plan {
        found.known[i] == if placed == some(@puzzle.answer[i]) { placed } else { none }
      })
  }

  // The hint is about the studied chimney whenever each of its other placements has a flaw.
  claim every chimney, fall in @puzzle.answer {
    if studied == some(fall.height) and is_deducible(@puzzle.yard, @right_plan(), chimney, fall) {
      result is some(lesson) and lesson.deduction.chimney == chimney
    }
  }

  // Otherwise studying makes no difference, as when that chimney is already right.
  claim if result is some(lesson) {
    found = lesson.deduction
    studied == some(found.fall.height) or next_deduction(@puzzle.yard, found.known) == some(found)
  }

  right = @right_plan()
  if studied is some(height)
      and @puzzle.yard.heights.find(height) is some(chimney)
      and deduce(Inquiry(@puzzle.yard, right), chimney) is some(found) {
    return Lesson(found)
  }

  Lesson(try next_deduction(@puzzle.yard, right))
}

// The plan without the chimneys that are in a wrong place.
fn Game.right_plan(self) -> Plan {
  var right = @puzzle.yard.empty_plan()
  for i, fall in @puzzle.answer {
    if @plan[i] == some(fall) { right[i] = fall }
  }

  right
}

// Whether a deduction is about this yard, and takes nothing for granted that isn't true.
fn Game.can_rely_on(self, found: Deduction) -> Bool {
  claim result
    == (found.yard == @puzzle.yard and completes(found.yard, found.known, @puzzle.answer))

  if found.yard != @puzzle.yard { return false }
  for i, placed in found.known {
    if placed is some(fall) and fall != @puzzle.answer[i] { return false }
  }

  true
}

// Fixes a hint's chimney once the hint has been shown to its end, and lifts any that's in its way.
pub fn Game.fix(edit self, lesson: Lesson) -> Bool {
  spec chimney = lesson.deduction.chimney
  claim result == (lesson.is_concluded() and (old self).can_rely_on(lesson.deduction))
  claim if not result { identical(self, old self) }
  claim if result {
    @is_fixed == (old @is_fixed).with_item_at(chimney, true)
      and @plan[chimney] == some(lesson.deduction.fall)
  }

  claim @puzzle == old @puzzle

  // It lifts just the chimneys that touch its base or whose base it touches, and lays no others.
  claim every i, placed in old @plan {
    if result and i != chimney {
      fall = lesson.deduction.fall
      is_in_the_way =
        placed is some(other) and (fall.touches(other.base) or other.touches(fall.base))
      @plan[i] == if is_in_the_way { none } else { placed }
    }
  }

  // A hint never takes away a chimney that the player had right.
  claim every i, placed in old @plan {
    if placed == some(@puzzle.answer[i]) { @plan[i] == placed }
  }

  if not lesson.is_concluded() or not @can_rely_on(lesson.deduction) { return false }
  @settle(lesson.deduction.chimney)
  true
}

fn Game.settle(edit self, chimney: Int) {
  require 0 <= chimney < @plan.size
  claim @puzzle == old @puzzle and @is_fixed == (old @is_fixed).with_item_at(chimney, true)
  claim if (old @plan)[chimney] == some(@puzzle.answer[chimney]) { @plan == old @plan }

  fall = @puzzle.answer[chimney]
  var plan: Plan = @plan.map(placed => if placed is some(other) and fall.is_clear_of(other) {
    placed
  } else {
    none
  })

  plan[chimney] = fall
  @plan = plan
  @is_fixed[chimney] = true
}
