import ./marks { Note }
import ./samples { cell, fall_of }
import ./works { Works }

// Yard 1, whose answer is that the 3 fell south from B2, and the 4 fell west from E4.
fn blank_draft() -> Draft { Draft(Game(Works.numbered(1).puzzle())) }

test "a square's note goes round, and a shed or a marker takes none" {
  var draft = blank_draft()
  turns: List<Note?> = [:no_base, :no_rubble, :empty, none]
  for note in turns {
    expect draft.turn_note(cell("B2")) and note_on(draft.marks, cell("B2")) == note
    expect draft.marks.size == if note is none { 0 } else { 1 }
  }

  expect not draft.turn_note(cell(each("D2", "A1", "B3", "F1"))) and draft.marks.is_empty()
}

test "an impossible placement can't be struck, nor one of a chimney that isn't listed" {
  var draft = blank_draft()
  expect not draft.toggle_strike(each(fall_of(4, "E1", :west), fall_of(5, "A1", :east)))
  expect draft.marks.is_empty()
}

test "a strike is kept when its placement becomes impossible, and can still be restored" {
  var draft = blank_draft()
  struck = fall_of(3, "A1", :east)
  expect draft.toggle_strike(struck)
  draft.place(fall_of(4, "B1", :south))
  expect draft.marks == [:strike(struck)]
  expect draft.toggle_strike(struck) and draft.marks.is_empty()
  expect not draft.toggle_strike(struck)
}

test "fixing a chimney erases each mark that ruled it out, and no other" {
  var draft = blank_draft()
  for name in "D4 D4 C1 E4 E4 E4".words() { expect draft.turn_note(cell(name)) }
  for fall in [fall_of(4, "E4", :west), fall_of(4, "A1", :east), fall_of(3, "E4", :west)] {
    expect draft.toggle_strike(fall)
  }

  var lesson = draft.game.hint() else panic("there's no hint")
  expect not draft.fix(lesson) and draft.marks.size == 6
  while not lesson.is_concluded() { lesson.go_on() }
  expect draft.fix(lesson)
  expect draft.marks == [
    :note(cell("C1"), :no_base), :strike(fall_of(4, "A1", :east)), :strike(fall_of(3, "E4", :west)),
  ]
}
