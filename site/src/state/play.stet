// The yard that's open, and what the player has done in it.
import extra/undo { History }
import ../rules/game { Game, Refusal }
import ../rules/gesture { Aim }
import ../rules/lesson { Lesson }
import ../rules/words
import ../rules/works { Works }
import ./saves

pub var works = Works.numbered(1)
pub var game = Game(Works.numbered(1).puzzle())
pub var message: Text = words.invitation

var history = History<Game>.new()

pub live yard = @game.puzzle.yard
pub live can_undo = @history.can_undo()
pub live can_redo = @history.can_redo()

pub fn open(chosen: Works, take resumed: Game) {
  (@works, @game) = (chosen, resumed)
  @history.clear()
  @message = words.invitation
}

pub fn tell(text: Str) { @message = text }

// Every change to the plan ends here.
fn moved(news: Str) {
  @message = news
  saves.save(@works, @game)
}

pub fn refusal_of(aim: Aim) -> Refusal? {
  if aim.fall() is some(fall) { @game.refusal(fall) } else { :unlisted }
}

// Returns false, and says why, if no chimney can lie there.
pub fn lay(aim: Aim) -> ignorable Bool {
  if refusal_of(aim) is some(reason) {
    @message = words.refused(aim.length, reason)
    return false
  }

  fall = aim.fall() else return false
  @history.change(edit @game, it => it.place(fall))
  moved(words.laid(@game, fall))
  true
}

pub fn lift(chimney: Int) {
  height = @yard.heights[chimney]
  @history.change(edit @game, it => it.lift(chimney)) catch reason {
    @message = words.refused(height, reason)
    return
  }

  moved("The {height} is off the map again.")
}

pub fn fix(lesson: Lesson) {
  before = copy @game
  if not @game.fix(lesson) { return }
  @history.record(before)
  moved(words.fixed(lesson.deduction.fall, before, @game))
}

pub fn undo() {
  if @history.undo(edit @game) { moved("That’s undone.") }
}

pub fn redo() {
  if @history.redo(edit @game) { moved("That’s done again.") }
}

pub fn clear() {
  @history.change(edit @game, it => it = Game(it.puzzle))
  moved("The map is clear. Undo brings your plan back.")
}
