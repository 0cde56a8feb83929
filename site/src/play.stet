// The yard that's open, and what the player has done in it.
import ./game { Game, Refusal }
import ./gesture { Aim }
import ./words
import ./works { Works }

pub var works = Works.numbered(1)
pub var game = Game(Works.numbered(1).puzzle())
pub var message = "Drag from where a chimney stood to where its tip landed."

pub live yard = @game.puzzle.yard

pub fn tell(text: Str) { @message = text }

pub fn refusal_of(aim: Aim) -> Refusal? {
  if aim.fall() is some(fall) { @game.refusal(fall) } else { :unlisted }
}

// Returns false, and says why, if no chimney can lie there.
pub fn lay(aim: Aim) -> ignorable Bool {
  if refusal_of(aim) is some(reason) {
    @message = words.refused(aim.length, reason)
    return false
  }

  fall = aim.fall() else return false
  @game.place(fall)
  @message = words.laid(@game, fall)
  true
}

pub fn lift(chimney: Int) {
  height = @yard.heights[chimney]
  @game.lift(chimney) catch reason {
    @message = words.refused(height, reason)
    return
  }

  @message = "The {height} is off the map again."
}
