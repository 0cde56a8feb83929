// The browser has no room for the save, and later has room again.
import json
import random
import test_tabs { wait }
import ../page { Desk, choose_in, first_yard, open_in, open_yard, pencil_in, tiles }
import ../rules/draft { Draft }
import ../rules/game { Game }
import ../rules/notebook { Notebook }
import ../rules/samples { cell }
import ../rules/works { LevelNumber, Works }
import ../stored { failure_notice, saved_text }

with test_tabs

test "once there's room, the next move saves what couldn't be, and keeps another tab's yard" {
  set_time_limit(120s)
  eleventh = open_yard("11")
  tab = eleventh.tab
  eleventh.drag("G1", "G7")
  tab.set_storage_full(true)
  eleventh.drag("I3", "B3")
  expect tab.is_visible(failure_notice)
  tab.click("Dismiss")
  tab.set_storage_full(false)
  third = pencil_in("3")
  third.click("A1")
  third.tab.close()
  eleventh.drag("C9", "C1")
  first = choose_in(tab, 1)
  first.drag("B2", "B5")
  first.drag("E4", "A4")
  expect not tab.is_visible(failure_notice)
  tab.reload()
  expect tab.is_visible("Next yard") and tiles(tab).has("1. Potter’s Corner Solved")
  expect open_in(tab, "11").rack() == ["3", "4", "5", "6G1↓", "7I3←", "8C9↑"]
  expect open_in(tab, "3").note("A1") == "no base"
}

test "the notice comes back if saving fails again" {
  (desk, other) = (first_yard(), open_yard("2"))
  for _ in 0..2 {
    desk.tab.set_storage_full(true)
    desk.drag("E4", "A4")
    expect desk.tab.is_visible(failure_notice)
    desk.tab.click("Dismiss")
    desk.tab.set_storage_full(false)
    other.drag("A6", "A1")
    other.click("A6")
    desk.drag("E3", "B3")
    desk.tab.click("Start over")
    expect not desk.tab.is_visible(failure_notice)
  }
}

// What someone has of a yard: its latest plan and marks, the step that made those, and its tick.
data Kept { draft: Draft, step: Int = -1, is_ticked: Bool = false }

fn later_of(one: Kept, other: Kept) -> Kept {
  later = if one.step > other.step { one } else { other }
  Kept { ..later, is_ticked: one.is_ticked or other.is_ticked }
}

// Makes some move in yard 1 or 2, and gives what should come of it. Most are toward the answer.
fn move_on(desk: Desk, take draft: Draft, is_note: Bool) -> Draft {
  if draft.game.is_solved() {
    desk.tab.click("Start over")
    return Draft(Game(draft.game.puzzle))
  }

  if is_note {
    desk.press("p")
    desk.click("B2")
    desk.press("p")
    expect draft.turn_note(cell("B2"))
    return draft
  }

  fall = draft.game.puzzle.answer.first_where(it => not draft.game.falls().has(it))
    else panic("it's solved")
  desk.drag_along(fall)
  draft.place(fall)
  draft
}

// The model keeps each tab's own moves apart from the save, and knows which step made each plan.
test "with room, a move saves its tab's every plan, mark and tick, and a yard's later plan wins" {
  set_time_limit(120s)
  var rng = random.new(each(0..6))
  yards: List<LevelNumber> = [1, 2]
  var saved = yards.map(number => Kept { draft: Draft(Game(Works.numbered(number).puzzle())) })
  var made = [copy saved, copy saved], is_full = false
  tabs = [first_yard().tab, first_yard().tab]
  for tab in tabs { tab.set_reduced_motion(true) }
  for step in 0..16 {
    if rng.below(3) == 0 { is_full = not is_full }
    (mover, yard) = (rng.below(2), rng.below(2))
    tab = tabs[mover]
    tab.set_storage_full(is_full)
    wait(1s)
    before = later_of(saved[yard], made[mover][yard])
    draft = move_on(choose_in(tab, yards[yard]), before.draft, rng.below(4) == 0)
    made[mover][yard] = Kept { draft, step, is_ticked: before.is_ticked or draft.game.is_solved() }
    if tab.is_visible("Dismiss") { tab.click("Dismiss") }
    if is_full { continue }

    written = json.decode<Notebook>(saved_text(tab))
    for at, number in yards {
      saved[at] = later_of(saved[at], made[mover][at])
      expect written.load(:numbered(number), saved[at].draft.game.puzzle) == saved[at].draft
      expect written.was_solved(:numbered(number)) == saved[at].is_ticked
    }
  }
}
