// A game with the player's pencil marks on it. The game itself never sees them, so they can't
// change what may be laid, whether the yard is solved, or what a hint says.
import ./fall { Fall }
import ./flaw { Flaw }
import ./game { Game }
import ./grid { Cell }
import ./lesson { Lesson }
import ./marks { Mark, is_against, note_after, note_on, takes_a_note }
import ./placements { is_possible, obstacle }

pub type Draft { pub readonly game: Game, pub readonly marks: List<Mark> }
  // No note is on a shed or a marker, and each strike is of a listed chimney.
  claim every mark in @marks { mark.suits(@game.puzzle.yard) }
  // No placement is struck twice, and no square has two notes.
  claim every later in 0..@marks.size {
    every earlier in 0..later { not @marks[earlier].overlaps(@marks[later]) }
  }

pub fn Draft.new(take game: Game) -> Draft {
  claim result.game == old game and result.marks.is_empty()

  Draft { game, marks: [] }
}

// Picks up saved marks. The save isn't trusted, so any that the pencil couldn't make is left out.
pub fn Draft.resume(take game: Game, saved: [Mark]) -> Draft {
  claim result.game == old game
  claim every mark in result.marks { saved.has(mark) }

  // A sound save comes back whole.
  claim every draft: Draft {
    if draft.game == old game and draft.marks == saved { result == draft }
  }

  var marks = List<Mark>()
  for at, mark in saved {
    invariant every draft: Draft {
      if draft.game == game and draft.marks == saved { marks == saved[..at] }
    }

    if mark.suits(game.puzzle.yard) and not marks.any(kept => kept.overlaps(mark)) {
      marks.push(mark)
    }
  }

  Draft { game, marks }
}

pub fn Draft.is_blank(self) -> Bool { @game.falls().is_empty() and @marks.is_empty() }

pub fn Draft.place(edit self, fall: Fall) {
  claim succeeds == ((old @game).refusal(fall) is none)
  claim @game == after_laying(old @game, fall) and @marks == old @marks

  @game.place(fall)
}

pub fn Draft.lift(edit self, chimney: Int) {
  require 0 <= chimney < @game.plan.size
  claim fails == (old @game).is_fixed[chimney]
  claim if succeeds { @game.plan == (old @game).plan.with_item_at(chimney, none) }
  claim @marks == old @marks

  @game.lift(chimney)
}

// Fixes a hint's chimney, and erases just the marks that ruled its placement out.
pub fn Draft.fix(edit self, lesson: Lesson) -> Bool {
  claim (result, @game) == after_fixing(old @game, lesson)
  claim every mark: Mark {
    @marks.has(mark)
      == ((old @marks).has(mark) and not (result and is_against(mark, lesson.deduction.fall)))
  }

  if not @game.fix(lesson) { return false }
  @marks = @marks.filter(mark => not mark.rules_out(lesson.deduction.fall))
  true
}

// What the same moves do to a game that has no marks.
spec fn after_laying(game: Game, fall: Fall) -> Game {
  var bare = game
  bare.place(fall) catch _ { return game }
  bare
}

spec fn after_fixing(game: Game, lesson: Lesson) -> (Bool, Game) {
  var bare = game
  is_fixed = bare.fix(lesson)
  (is_fixed, bare)
}

// Says why a placement can be neither struck out nor restored, if it can't.
pub fn Draft.objection(self, fall: Fall) -> Flaw? {
  if @marks.has(:strike(fall)) { none } else { obstacle(@game.puzzle.yard, @game.plan, fall) }
}

// Strikes out a possible placement, or restores a struck one. Returns false for any other.
pub fn Draft.toggle_strike(edit self, fall: Fall) -> Bool {
  spec yard = old @game.puzzle.yard
  claim result
    == ((old @marks).has(:strike(fall))
      or (yard.heights.has(fall.height) and is_possible(yard, old @game.plan, fall)))
  claim @game == old @game
  claim every mark: Mark {
    (@marks.has(mark) != (old @marks).has(mark)) == (result and mark == :strike(fall))
  }

  if not @game.puzzle.yard.heights.has(fall.height) or @objection(fall) is not none { return false }
  if @marks.has(:strike(fall)) {
    @marks = @marks.filter(mark => mark != :strike(fall))
  } else {
    @marks.push(:strike(fall))
  }

  true
}

// Gives a square its next note. Returns false if it's one that takes none.
pub fn Draft.turn_note(edit self, cell: Cell) -> Bool {
  claim result == takes_a_note(old @game.puzzle.yard, cell)
  claim if result {
    note_on(@marks, cell) == note_after(note_on(old @marks, cell))
  } else {
    identical(self, old self)
  }

  claim @game == old @game
  claim every mark: Mark {
    mark.is_on(cell) or @marks.has(mark) == (old @marks).has(mark)
  }

  if not takes_a_note(@game.puzzle.yard, cell) { return false }
  var marks = @marks.filter(mark => not mark.is_on(cell))
  if note_after(note_on(@marks, cell)) is some(note) { marks.push(:note(cell, note)) }
  @marks = marks
  true
}
