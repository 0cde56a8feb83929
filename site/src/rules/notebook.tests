import ./fall { all_falls }

type Step = lay(chimney: u8, choice: u16) | lift(chimney: u8) | take_hint | start_over
type Steps = List<Step> where it.size <= 12

fn take_step(edit game: Game, step: Step) {
  yard = copy game.puzzle.yard
  match step {
    :lay(chimney, choice) => {
      height = yard.heights[Int(chimney) % yard.heights.size]
      allowed = all_falls(yard.side, height).filter(fall => game.refusal(fall) is none)
      if not allowed.is_empty() { game.place(allowed[Int(choice) % allowed.size]) }
    }
    :lift(chimney) => game.lift(Int(chimney) % yard.heights.size) catch :fixed { return }
    :take_hint => {
      var lesson = game.hint() else return
      while not lesson.is_concluded() { lesson.go_on() }
      expect game.fix(lesson)
    }
    :start_over => game = Game(game.puzzle)
  }
}

// The proofs stop at the Notebook, so this takes it on through the text that the browser keeps.
test "a game comes back from its saved text after any moves, beside another yard's" (steps: Steps) {
  (works, other) = (Works.numbered(2), Works.numbered(3))
  var game = Game(works.puzzle()), other_game = Game(other.puzzle())
  var notebook = Notebook {}, was_solved = false
  take_step(edit other_game, :take_hint)
  notebook.save(other, other_game)
  for step in steps {
    take_step(edit game, step)
    was_solved = was_solved or game.is_solved()
    notebook.save(works, game)
    notebook = json.decode<Notebook>(json.encode(notebook))
    expect notebook.load(works, game.puzzle) == game and notebook.was_solved(works) == was_solved
  }

  expect notebook.load(other, other_game.puzzle) == other_game and not notebook.was_solved(other)
}
