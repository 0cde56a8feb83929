import json
import tasks
import ./game { Game }
import ./samples { cell }

fn blank(works: Works) -> Draft { Draft(Game(works.puzzle())) }

fn noted(works: Works, square: Str) -> Draft {
  var draft = blank(works)
  expect draft.turn_note(cell(square))
  draft
}

fn solved(works: Works) -> Draft {
  var draft = blank(works)
  for fall in copy draft.game.puzzle.answer { draft.place(fall) }
  draft
}

// Makes a move as the page does. The save goes through its text, as it does between tabs.
fn move_in(
  edit tab: WorkingCopy,
  edit save: Notebook,
  works: Works,
  draft: Draft,
  is_full: Bool = false,
) {
  _ = tasks.sleep(1s)
  tab.take_up(save)
  move = tab.with_move(works, draft, Clock.now())
  if not is_full { save = json.decode<Notebook>(json.encode(move.notebook())) }
  tab = move.finish(not is_full)
}

// What a move leaves of its yard.
type Outcome = cleared | marked | finished

data Step { tab: u8, yard: Bool, outcome: Outcome, is_full: Bool }
type Steps = List<Step> where it.size <= 24

// The model lists the moves in the order they were made, with whether each has been saved.
test "a yard's save has the latest of the plans that were saved, and any tick" (steps: Steps) {
  yards = [Works.numbered(1), Works.numbered(2)]
  drafts = yards.map(works => [blank(works), noted(works, "B2"), solved(works)])
  var save = Notebook {}, tabs = List.filled(3, WorkingCopy(Notebook {}))
  var moves = List<(Step, Bool)>()
  for step in steps {
    (tab, yard) = (Int(step.tab) % 3, if step.yard { 1 } else { 0 })
    draft = drafts[yard][Int(step.outcome)]

    // The rule is about tabs that change a yard.
    if tabs[tab].notebook.load(yards[yard], draft.game.puzzle) == draft { continue }
    move_in(edit tabs[tab], edit save, yards[yard], draft, is_full: step.is_full)
    for edit other in tabs { other.take_up(save) }
    moves.push((step, false))
    if step.is_full { continue }

    for edit move in moves { move.1 = move.1 or Int(move.0.tab) % 3 == tab }
    for i, works in yards {
      outcomes =
        moves.filter(move => move.1 and move.0.yard == (i == 1)).map(move => move.0.outcome)
      latest = drafts[i][Int(outcomes.last() else :cleared)]
      expect save.load(works, latest.game.puzzle) == latest
      expect save.was_solved(works) == outcomes.has(:finished)
    }
  }
}

test "of two plans that were both unsaved, the later wins, whichever tab saves first" {
  (shared, other) = (Works.numbered(1), Works.numbered(2))
  var save = Notebook {}, tabs = List.filled(2, WorkingCopy(Notebook {}))
  move_in(edit tabs[0], edit save, shared, solved(shared), is_full: true)
  move_in(edit tabs[1], edit save, shared, noted(shared, "B2"), is_full: true)
  for tab in each([0, 1], [1, 0]) {
    move_in(edit tabs[tab], edit save, other, noted(other, "B2"))
  }

  expect save.load(shared, shared.puzzle()) == noted(shared, "B2") and save.was_solved(shared)
}

test "a plan that's saved late keeps its place among the yards that were changed since" {
  yards = [Works.numbered(1), Works.numbered(2), Works.numbered(3), Works.numbered(4)]
  var save = Notebook {}, tab = WorkingCopy(Notebook {}), other = WorkingCopy(Notebook {})
  for works in yards.reversed() { move_in(edit other, edit save, works, noted(works, "E1")) }
  move_in(edit tab, edit save, yards[1], solved(yards[1]), is_full: true)
  move_in(edit other, edit save, yards[2], solved(yards[2]))
  move_in(edit tab, edit save, yards[3], solved(yards[3]))
  expect save.records.keys() == ["1", "2", "3", "4"]
}

test "an unsaved plan outlasts the loss of its yard's record, and that record's coming back" {
  works = Works.numbered(1)
  var save = Notebook {}, tab = WorkingCopy(Notebook {})
  move_in(edit tab, edit save, works, noted(works, "B2"))
  move_in(edit tab, edit save, works, solved(works), is_full: true)
  lost = Notebook { records: Map.of(["1"], code => (Text(code), Record { is_lost: true })) }
  for found in [each(none, some(Notebook {}), some(lost)), some(save)] {
    tab.take_up(found)
    expect tab.notebook.load(works, works.puzzle()) == solved(works)
    expect tab.notebook.was_solved(works) and not tab.notebook.is_lost(works)
  }
}
