import test_tabs { css }
import ../page { board, first_yard }

with test_tabs

test "the rack and the tally follow the plan" {
  desk = first_yard()
  expect desk.rack() == ["3", "4"]
  expect desk.tab.texts(css(".tally span")) == ["0 of 2 chimneys laid", "2 of 6 markers match"]
  desk.drag("E4", "A4")
  expect desk.rack() == ["3", "4E4←"]
  expect desk.tab.texts(css(".tally span")) == ["1 of 2 chimneys laid", "4 of 6 markers match"]
  desk.drag("E1", "E5")
  expect desk.tab.texts(css(".tally span")) == ["1 of 2 chimneys laid", "1 of 6 markers match"]
  desk.tab.click("Lift the 4, which lies south from E1")
  expect desk.rack() == ["3", "4"]
  desk.tab.click("The 4, still to place")
  expect desk.message() == "To lay the 4, drag from its base to a square 4 away."
}

test "moves and starting over can be undone and redone, and a refused or repeated move isn't a step" {
  desk = first_yard()
  expect desk.tab.is_disabled("Undo") and desk.tab.is_disabled("Start over")
  desk.drag("E4", "A4")
  desk.drag("E4", "A4")
  desk.drag("B2", "E2")
  desk.tab.click("Start over")
  expect desk.rack() == ["3", "4"]
  expect desk.message() == "The map is clear. Undo brings your plan back."
  desk.tab.click("Undo")
  expect desk.message() == "That’s undone."
  expect desk.rack() == ["3", "4E4←"] and desk.base("E4") == 4
  desk.press("ctrl+z")
  expect desk.rack() == ["3", "4"] and desk.tab.is_disabled("Undo")
  desk.tab.click("Redo")
  expect desk.rack() == ["3", "4E4←"] and desk.message() == "That’s done again."
}

test "a chimney can be laid by the keyboard alone, and each square is read out" {
  desk = first_yard()
  desk.tab.focus(board())
  desk.press("down up left")
  expect desk.tab.texts(css("#square")) == ["A1: measured 0, 0 loads laid"]
  desk.press("right down enter down down down down enter up up")
  expect desk.rack() == ["3B2↓", "4"]
  expect desk.tab.texts(css("#square")) == ["B3: measured 3, 3 loads laid"]
  desk.press("left")
  expect desk.tab.texts(css("#square")) == ["A3: shed"]
}

test "Escape calls off a chosen base, and a drag" {
  desk = first_yard()
  desk.click("E4")
  desk.press("escape")
  expect desk.message() == "Drag from where a chimney stood to where its tip landed."
  desk.stretch("E4", "A4")
  desk.press("escape")
  desk.tab.pointer_up()
  expect desk.rack() == ["3", "4"]
}
