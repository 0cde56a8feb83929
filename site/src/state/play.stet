// The yard that's open, and what the player has done in it.
import extra/undo { History }
import ../rules/draft { Draft }
import ../rules/fall { Fall }
import ../rules/game { Game, Refusal }
import ../rules/gesture { Aim }
import ../rules/grid { Cell }
import ../rules/lesson { Lesson }
import ../rules/marks { note_on }
import ../rules/words
import ../rules/works { Works }
import ./saves

pub var works = Works.numbered(1)
pub var draft = Draft(Game(Works.numbered(1).puzzle()))
pub var message: Text = words.invitation

var history = History<Draft>.new()

pub live game = @draft.game
pub live yard = @game.puzzle.yard
pub live can_undo = @history.can_undo()
pub live can_redo = @history.can_redo()

pub fn open(chosen: Works, take resumed: Draft) {
  (@works, @draft) = (chosen, resumed)
  @history.clear()
}

pub fn tell(text: Str) { @message = text }

// Every change to the plan or the marks ends here.
fn moved(news: Str) {
  @message = news
  saves.save(@works, @draft)
}

pub fn refusal_of(aim: Aim) -> Refusal? {
  if aim.fall() is some(fall) { @game.refusal(fall) } else { :unlisted }
}

// Returns false, and says why, if no chimney can lie there.
pub fn lay(aim: Aim) -> ignorable Bool {
  if refusal_of(aim) is some(reason) {
    @message = words.refused(aim.length, reason)
    return false
  }

  fall = aim.fall() else return false
  @history.change(edit @draft, it => it.place(fall))
  moved(words.with_reminder(words.laid(@game, fall), @draft.marks, fall))
  true
}

pub fn lift(chimney: Int) {
  height = @yard.heights[chimney]
  @history.change(edit @draft, it => it.lift(chimney)) catch reason {
    @message = words.refused(height, reason)
    return
  }

  moved("The {height} is off the map again.")
}

pub fn fix(lesson: Lesson) {
  before = copy @draft
  if not @draft.fix(lesson) { return }
  @history.record(before)
  moved(words.fixed(lesson.deduction.fall, before.game, @game))
}

// The placement that a line makes, if the yard has a chimney of that length.
pub fn placement_of(aim: Aim) -> Fall? {
  fall = try aim.fall()
  if @yard.heights.has(fall.height) { fall } else { none }
}

// Returns false, and says why, if the placement can be neither struck out nor restored.
pub fn toggle_strike(fall: Fall) -> Bool {
  if @draft.objection(fall) is some(flaw) {
    @message = words.impossible(fall, flaw)
    return false
  }

  before = copy @draft
  if not @draft.toggle_strike(fall) { return false }
  @history.record(before)
  moved(words.struck(fall, @draft.marks.has(:strike(fall))))
  true
}

pub fn turn_note(cell: Cell) {
  before = copy @draft
  if not @draft.turn_note(cell) { return tell("A shed takes no note.") }
  @history.record(before)
  moved(words.noted(cell, note_on(@draft.marks, cell)))
}

pub fn undo() {
  if @history.undo(edit @draft) { moved("That’s undone.") }
}

pub fn redo() {
  if @history.redo(edit @draft) { moved("That’s done again.") }
}

pub fn clear() {
  @history.change(edit @draft, it => it = Draft(Game(it.game.puzzle)))
  moved("The map is clear. Undo brings your plan back.")
}
