import json
import test_tabs { css, wait }
import ../page { chimney, first_yard, open_in, pencil_in, solved_first_yard }
import ../picture/colors
import ../rules/draft { Draft }
import ../rules/fall { all_falls }
import ../rules/game { Game }
import ../rules/notebook { Notebook }
import ../rules/works { Works }
import ../stored { tab_with_save }

with test_tabs

test "the button and P turn the pencil on and off, which shows, and it starts off in each yard" {
  desk = first_yard()
  expect desk.counts() == "" and not desk.tab.is_visible("Pencil on")
  desk.tab.click("Pencil")
  expect desk.counts() == "12 5" and desk.tab.is_visible("Pencil on")
  expect desk.tab.attribute("Pencil", "aria-pressed") == some("true")
  desk.press("p")
  expect desk.counts() == "" and desk.tab.attribute("Pencil", "aria-pressed") == some("false")
  desk.press("p")
  desk.tab.click("Yards")
  desk.tab.click("12. Seven Sisters")
  expect desk.counts() == "" and desk.message() == words.invitation
  desk.tab.key_down("p")
  desk.tab.key_repeat("p")
  desk.tab.key_up("p")
  expect desk.counts() == "94 64 44 33 21 15 8"
}

test "P does nothing in the finale" {
  desk = solved_first_yard()
  desk.press("p")
  desk.tab.click("Start over")
  expect desk.rack() == ["3", "4"]
}

test "with the pencil on, neither the map nor the rack lays or lifts a chimney" {
  desk = first_yard()
  desk.drag("E4", "A4")
  desk.click("B2")
  desk.press("p")
  desk.click("B5")
  desk.click("E4")
  desk.drag("B2", "B5")
  desk.tab.click(chimney(4))
  for name in ["E4", "B2", "B5"] { desk.click(name) }
  desk.press("p")
  expect desk.rack() == ["3", "4E4←"]
}

test "a square's note goes round, and the counts, the map and a screen reader follow it" {
  desk = pencil_in("1")
  for (note, counts) in [("no base", "11 5"), ("no rubble", "10 3"), ("empty", "9 3")] {
    desk.click("B2")
    expect desk.note("B2") == note and desk.counts() == counts
    expect desk.tab.texts(css("#square")) == ["B2: 0 loads laid, noted “{note}”"]
  }

  desk.click("B2")
  expect desk.note("B2") == "none" and desk.counts() == "12 5"
  desk.click("D2")
  expect desk.message() == "A shed takes no note." and desk.tab.is_disabled("Start over")
  desk.tab.click("Undo")
  expect desk.note("B2") == "empty"
  desk.tab.click("Redo")
  expect desk.note("B2") == "none"
}

test "a count of zero stands out" {
  desk = pencil_in("1")
  for name in "B1 B1 B1 E4 E4".words() { desk.click(name) }
  expect desk.counts().ends_with(" 1") and desk.tab.count(css(".zero")) == 0
  desk.click("E4")
  expect desk.tab.texts(css(".zero")) == ["0"] and desk.tab.is_visible("The 4, 0 open placements")
}

test "notes and their legend show with the pencil off and under a fall, but not in a hint or the finale" {
  desk = pencil_in("1")
  desk.tab.set_reduced_motion(true)
  for name in "C1 D4 D4 E4 E4 E4".words() { desk.click(name) }
  desk.press("p")
  expect desk.tab.texts(css(".legend b")) == ["no base", "no rubble", "empty"]
  desk.drag("E4", "A4")
  expect desk.note("D4", in_corner: true) == "no rubble" and desk.bricks("D4") == 3
  expect desk.note("E4", in_corner: true) == "empty" and desk.note("C1") == "no base"
  desk.tab.click("Hint")
  expect desk.note("C1") == "none" and desk.note("D4", in_corner: true) == "none"
  desk.press("escape")
  desk.drag("B2", "B5")
  expect desk.tab.is_visible("Next yard") and desk.note("C1") == "none"
}

test "another tab's marks arrive without putting this tab's pencil down" {
  (first, second) = (pencil_in("1"), pencil_in("1"))
  first.click("B2")
  wait(100ms)
  second.click("C1")
  wait(100ms)
  for desk in [first, second] {
    expect desk.note("B2") == "no base" and desk.note("C1") == "no base" and desk.counts() == "10 5"
  }

  expect first.message() == words.pencil_invitation
}

test "another tab's move leaves the study alone, changes its count and empties Undo" {
  first = first_yard()
  first.drag("B2", "B5")
  first.tab.click("Pencil")
  first.tab.click(chimney(4))
  expect first.finding() == "The 4 has 3 open placements." and first.tab.is_enabled("Undo")
  first_yard().click("B2")
  wait(100ms)
  expect first.tab.texts(css(".rack [aria-pressed=true] b")) == ["4"]
  expect first.finding() == "The 4 has 5 open placements." and first.tab.is_disabled("Undo")
}

test "a drag or two choices strike a placement out or restore it, unless it's impossible" {
  set_time_limit(120s)
  desk = pencil_in("1")
  desk.drag("A1", "E1")
  expect desk.message() == "The 4 east from A1 is struck out." and desk.counts() == "12 4"
  expect desk.finding() == "The 4 has 4 open placements, and 1 struck out."
  expect desk.arrows(colors.bad) == ["east from A1"] and desk.arrows(colors.ink).size == 4
  expect desk.tab.is_visible("0 of 2 chimneys laid")
  desk.click("A1")
  desk.click("E1")
  expect desk.message() == "The 4 east from A1 is restored." and desk.counts() == "12 5"
  expect desk.arrows(colors.bad).is_empty()
  desk.tab.click("Undo")
  expect desk.counts() == "12 4" and desk.step_through()[0] == "The 4 east from A1, struck out"
  desk.stretch("E1", "A1")
  expect desk.framed(colors.bad, 0.475) == ["A1"]
  desk.tab.pointer_up()
  expect desk.message()
    == "The 4 west from E1 is already impossible: A1 would have too much rubble."
  desk.drag("E1", "C1")
  expect desk.message() == "No chimney here is 2 squares tall."
  desk.tab.click("Undo")
  expect desk.tab.is_disabled("Undo") and desk.tab.is_disabled("Start over")
}

test "a refused strike leaves the study alone, and so do Undo and Redo" {
  desk = pencil_in("1")
  desk.tab.click(chimney(3))
  desk.drag("E1", "A1")
  expect desk.message()
    == "The 4 west from E1 is already impossible: A1 would have too much rubble."
  expect desk.tab.texts(css(".rack [aria-pressed=true] b")) == ["3"]
    and desk.tab.is_disabled("Undo")
  desk.drag("A1", "E1")
  desk.press("ctrl+z")
  expect desk.tab.texts(css(".rack [aria-pressed=true] b")) == ["4"]
  expect desk.finding() == "The 4 has 5 open placements."
  desk.press("ctrl+shift+z")
  expect desk.finding() == "The 4 has 4 open placements, and 1 struck out."
}

test "a chosen base shows the studied chimney's tips, but the distance picks the chimney" {
  desk = pencil_in("1")
  desk.tab.click(chimney(4))
  desk.click("E4")
  desk.point_at("D3")
  expect desk.framed(colors.paint_for(4), 0.42) == ["A4"]
  desk.click("B4")
  expect desk.counts() == "11 5" and desk.finding().starts_with("The 3 has 11 open")
}

test "a strike is kept, and isn't drawn, while its placement is impossible" {
  set_time_limit(120s)
  desk = pencil_in("1")
  desk.drag("A1", "D1")
  expect desk.counts() == "11 5"
  desk.press("p")
  desk.drag("B1", "B5")
  desk.press("p")
  desk.tab.click(chimney(3))
  expect desk.counts() == "6 5" and desk.arrows(colors.bad).is_empty()
  expect desk.arrows(colors.ink) == [
    "south from C1", "south from E1", "west from E3", "north from E4", "west from E4",
    "north from E5",
  ]
  desk.press("p")
  desk.click("B1")
  desk.press("p")
  desk.tab.click(chimney(3))
  expect desk.counts() == "11 5" and desk.arrows(colors.bad) == ["east from A1"]
}

test "with every placement in the largest yard struck and every square noted, play goes on" {
  set_time_limit(120s)
  works = Works.numbered(12)
  var draft = Draft(Game(works.puzzle())), notebook = Notebook {}
  for height in works.heights() {
    for fall in all_falls(10, height) { _ = draft.toggle_strike(fall) }
  }

  expect draft.marks.size == 279
  for cell in grid.all_cells(10) { _ = draft.turn_note(cell) }
  notebook.save(works, draft)
  tab = tab_with_save(json.encode(notebook))
  desk = open_in(tab, "12")
  desk.press("p")
  desk.tab.click(chimney(3))
  expect desk.counts() == "0 0 0 0 0 0 0"
    and desk.finding() == "The 3 has 0 open placements, and 94 struck out."

  // Each fix erases all that stood against its chimney, so that its true placement is open again.
  for _ in 0..6 { desk.take_hint() }
  expect desk.tab.count(css(".zero")) == 1
}

test "random clicks, keys and reloads never break the pencil" {
  set_time_limit(120s)
  desk = pencil_in("1")
  desk.tab.set_frame_rate(2)
  desk.click("C1")
  desk.drag("A1", "E1")
  desk.tab.run_random_steps(60)
}
