// The yard that's open, and what the player has done in it.
import ./game { Game }
import ./works { Works }

pub var works = Works.numbered(1)
pub var game = Game(Works.numbered(1).puzzle())

pub live yard = @game.puzzle.yard
