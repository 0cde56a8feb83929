import ./samples { cell, fall_of }
import ./steps { Steps, take_step }

// The proofs stop at the Notebook, so this takes it on through the text that the browser keeps.
test "a game comes back from its saved text after any moves, beside another yard's" (steps: Steps) {
  (works, other) = (Works.numbered(2), Works.numbered(3))
  var draft = Draft(Game(works.puzzle())), other_draft = Draft(Game(other.puzzle()))
  var notebook = Notebook {}, was_solved = false
  take_step(edit other_draft, :take_hint)
  notebook.save(other, other_draft)
  for step in steps {
    take_step(edit draft, step)
    was_solved = was_solved or draft.game.is_solved()
    notebook.save(works, draft)
    notebook = json.decode<Notebook>(json.encode(notebook))
    expect notebook.load(works, draft.game.puzzle) == draft
      and notebook.was_solved(works) == was_solved
  }

  expect notebook.load(other, other_draft.game.puzzle) == other_draft
    and not notebook.was_solved(other)
}

test "a yard with only marks is unfinished, and each change of a mark puts it first" {
  (one, other) = (Works.fresh(:small, 3), Works.fresh(:small, 4))
  var notebook = Notebook {}
  var draft = Draft(Game(one.puzzle()))
  var other_draft = Draft(Game(other.puzzle()))
  take_step(edit other_draft, :strike(0, 0))

  // The second step leaves as many marks as there were.
  for _ in 0..2 {
    take_step(edit draft, :note(1))
    notebook.save(one, draft)
    expect notebook.unfinished(none).first() == some(one) and notebook.marks_made(one) == 1
    notebook.save(other, other_draft)
  }

  expect notebook.unfinished(none) == [one, other]
  notebook.save(one, Draft(draft.game))
  expect notebook.unfinished(none) == [other]
}

test "a saved mark that the pencil couldn't have made is left out" {
  sound: List<Mark> = [:note(cell("B2"), :empty), :strike(fall_of(4, "A1", :east))]
  unsound = each(
    Mark.note(cell("B2"), :no_base),
    Mark.note(cell("D2"), :empty),
    Mark.note(cell("B3"), :empty),
    Mark.note(cell("F1"), :empty),
    Mark.strike(fall_of(4, "A1", :east)),
    Mark.strike(fall_of(4, "A1", :north)),
    Mark.strike(fall_of(9, "A1", :east)),
  )
  var notebook = Notebook {}
  notebook.records["1"] = Record { marks: sound + [unsound] }
  expect notebook.load(:numbered(1), Works.numbered(1).puzzle()).marks == sound
}
