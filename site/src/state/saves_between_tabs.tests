// Several tabs share one save.
import json
import test_tabs { wait }
import ../page { Desk, first_yard, open_yard }
import ../rules/draft { Draft }
import ../rules/game { Game }
import ../rules/notebook { Notebook }
import ../rules/works { Works }
import ../stored { save_key, saved_text }

with test_tabs

test "two tabs on one yard build on each other's moves, and leave a third's yard alone" {
  (first, second) = (first_yard(), first_yard())
  third = open_yard("2")
  third.drag("A6", "A1")
  first.drag("E4", "A4")
  wait(100ms)
  second.drag("E3", "B3")
  wait(100ms)
  expect first.rack() == ["3E3←", "4E4←"] and first.tab.is_disabled("Undo")
  expect third.rack() == ["3", "4", "5A6↑"] and third.tab.is_enabled("Undo")
  third.tab.reload()
  expect third.rack() == ["3", "4", "5A6↑"]
}

// A second tab shows only what has been saved.
fn expect_saved(watcher: Desk, rack: [Text]) {
  wait(100ms)
  expect watcher.rack() == rack
}

test "every kind of move is saved as soon as it's made" {
  set_time_limit(120s)
  (watcher, desk) = (first_yard(), first_yard())
  desk.drag("E3", "B3")
  expect_saved(watcher, ["3E3←", "4"])
  desk.click("E3")
  expect_saved(watcher, ["3", "4"])
  desk.tab.click("Undo")
  expect_saved(watcher, ["3E3←", "4"])
  desk.tab.click("Redo")
  expect_saved(watcher, ["3", "4"])
  desk.take_hint()
  expect_saved(watcher, ["3", "4E4←"])
  expect watcher.tab.is_visible("The 4, fixed west from E4")
  desk.tab.click("Start over")
  expect_saved(watcher, ["3", "4"])
}

test "another tab's move closes a hint in its yard, and leaves one in another yard open" {
  (mover, reader) = (first_yard(), first_yard())
  elsewhere = open_yard("2")
  elsewhere.take_hint()
  elsewhere.tab.click("Hint")
  reader.read_hint()
  expect reader.tab.is_visible("Fix it there")
  mover.drag("E4", "A4")
  expect_saved(reader, ["3", "4E4←"])
  expect not reader.tab.is_visible("Fix it there") and elsewhere.tab.is_visible("Rule them out")
}

// Another tab solves a yard, so lately that this one hasn't yet heard of it.
fn solve_unheard(desk: Desk, solved: Works) {
  var saved = json.decode<Notebook>(saved_text(desk.tab))
  var game = Game(solved.puzzle())
  for fall in copy game.puzzle.answer { game.place(fall) }
  saved.save(solved, Draft(game))
  desk.tab.store(:local, save_key, json.encode(saved), is_heard: false)
}

test "a move stays on the map though another tab has just saved another yard" {
  desk = first_yard()
  desk.drag("E3", "B3")
  solve_unheard(desk, :numbered(2))
  desk.drag("E4", "A4")
  expect desk.rack() == ["3E3←", "4E4←"] and desk.tab.is_enabled("Undo")
}

type Move = lay | lift | undo | redo | take_hint | start_over

// Makes a move in a plan that has just the 3, and gives the rack that should follow.
fn make(desk: Desk, move: Move) -> List<Text> {
  match move {
    :lay => desk.drag("B1", "B5")
    :lift => desk.click("E3")
    :undo => desk.tab.click("Undo")
    :redo => desk.tab.click("Redo")
    :take_hint => desk.take_hint()
    :start_over => desk.tab.click("Start over")
  }

  match move {
    :lay | :redo => ["3E3←", "4B1↓"]
    :take_hint => ["3E3←", "4E4←"]
    :lift | :undo | :start_over => ["3", "4"]
  }
}

test "when two tabs save at once, the later move is shown and saved, and both ticks are kept" {
  set_time_limit(120s)
  (move, other) = (each(Move.all), Works.numbered(each(1, 2)))
  desk = first_yard()
  desk.drag("E3", "B3")
  desk.drag("B1", "B5")
  desk.tab.click("Undo")
  solve_unheard(desk, other)
  rack = make(desk, move)
  wait(100ms)
  expect desk.rack() == rack
  expect desk.tab.is_enabled(if move == :undo { "Redo" } else { "Undo" })
  desk.tab.reload()
  expect desk.rack() == rack
  desk.tab.click("Yards")
  expect desk.tab.is_visible("{other.title()}, solved")
}
