// Moves that a test can generate, and that mean something in any yard.
import ./draft { Draft }
import ./fall { all_falls }
import ./game { Game }
import ./grid

pub type Step =
  | lay(chimney: u8, choice: u16)
  | lift(chimney: u8)
  | strike(chimney: u8, choice: u16)
  | note(square: u8)
  | take_hint
  | start_over

pub type Steps = List<Step> where it.size <= 12

pub fn take_step(edit draft: Draft, step: Step) {
  game = copy draft.game
  yard = game.puzzle.yard
  match step {
    :lay(chimney, choice) => {
      height = yard.heights[Int(chimney) % yard.heights.size]
      allowed = all_falls(yard.side, height).filter(fall => game.refusal(fall) is none)
      if not allowed.is_empty() { draft.place(allowed[Int(choice) % allowed.size]) }
    }
    :lift(chimney) => draft.lift(Int(chimney) % yard.heights.size) catch :fixed { return }
    :strike(chimney, choice) => {
      height = yard.heights[Int(chimney) % yard.heights.size]
      allowed = all_falls(yard.side, height).filter(fall => draft.objection(fall) is none)
      if not allowed.is_empty() {
        expect draft.toggle_strike(allowed[Int(choice) % allowed.size])
      }
    }
    :note(square) => _ = draft.turn_note(grid.all_cells(yard.side)[Int(square) % 8])
    :take_hint => {
      var lesson = game.hint() else return
      while not lesson.is_concluded() { lesson.go_on() }
      expect draft.fix(lesson)
    }
    :start_over => draft = Draft(Game(game.puzzle))
  }
}
