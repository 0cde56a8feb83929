// The yard that's open, and what the player has done in it.
import extra/undo { History }
import ../rules/draft { Draft }
import ../rules/fall { Fall }
import ../rules/game { Game }
import ../rules/gesture { Aim }
import ../rules/grid { Cell }
import ../rules/lesson { Lesson }
import ../rules/marks { note_on }
import ../rules/words
import ../rules/works { Works }
import ./saves

pub var works = Works.numbered(1)
pub var draft = Draft(Game(Works.numbered(1).puzzle()))
pub var message: Text = words.invitation

var history = History<Draft>.new()

pub live game = @draft.game
pub live yard = @game.puzzle.yard
pub live can_undo = @history.can_undo()
pub live can_redo = @history.can_redo()

pub fn open(chosen: Works, take resumed: Draft) {
  (@works, @draft) = (chosen, resumed)
  @history.clear()
}

pub fn tell(text: Str) { @message = text }

// The placement that a line makes, if the yard has a chimney of that length.
pub fn placement_of(aim: Aim) -> Fall? {
  fall = try aim.fall()
  if @yard.heights.has(fall.height) { fall } else { none }
}

// Every change to the plan or the marks ends here.
fn moved(news: Str) {
  @message = news
  saves.save(@works, @draft)
}

// A move that isn't made, and what the page says about that, if anything.
data Refused { why: Text? = none }

// Makes a move as one step for Undo, and says what the move returns. Returns false if it's refused.
fn make(move: fn(edit Draft) -> Text fails Refused) -> ignorable Bool {
  var news = ""
  @history.change(edit @draft, it => news = move(edit it)) catch refused {
    if refused.why is some(why) { tell(why) }
    return false
  }

  moved(news)
  true
}

pub fn lay(fall: Fall) -> Bool {
  make(it => {
    it.place(fall) catch reason { fail Refused { why: words.refused(fall.height, reason) } }
    words.with_reminder(words.laid(it.game, fall), it.marks, fall)
  })
}

pub fn lift(chimney: Int) {
  height = @yard.heights[chimney]
  make(it => {
    it.lift(chimney) catch reason { fail Refused { why: words.refused(height, reason) } }
    words.lifted(height)
  })
}

pub fn fix(lesson: Lesson) {
  make(it => {
    before = copy it.game
    if not it.fix(lesson) { fail Refused {} }
    words.fixed(lesson.deduction.fall, before, it.game)
  })
}

pub fn toggle_strike(fall: Fall) -> Bool {
  make(it => {
    if not it.toggle_strike(fall) {
      fail Refused { why: it.objection(fall).map(flaw => words.impossible(fall, flaw)) }
    }

    words.struck(fall, it.marks.has(:strike(fall)))
  })
}

pub fn turn_note(cell: Cell) {
  make(it => {
    if not it.turn_note(cell) { fail Refused { why: words.no_note_on_a_shed } }
    words.noted(cell, note_on(it.marks, cell))
  })
}

pub fn clear() {
  make(it => {
    it = Draft(Game(it.game.puzzle))
    words.cleared
  })
}

pub fn undo() {
  if @history.undo(edit @draft) { moved(words.undone) }
}

pub fn redo() {
  if @history.redo(edit @draft) { moved(words.redone) }
}
