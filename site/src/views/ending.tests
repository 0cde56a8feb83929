import test_tabs { css, wait }
import ../page { board, first_yard, solved_first_yard }

with test_tabs

test "solving a yard brings its chimneys down one at a time, and that can be watched again" {
  desk = solved_first_yard()
  expect desk.tab.is_visible("Solved. Stand well back!")
  expect desk.tab.texts(css(".ending li span")) == ["fell south from B2", "fell west from E4"]
  wait(5800ms)
  expect desk.tab.count(css(".ending .down")) == 1
  wait(4s)
  expect desk.tab.is_visible("Not a shed was touched.")
  desk.tab.click("Watch again")
  expect desk.tab.count(css(".ending .down")) == 0
  desk.tab.click("Skip")
  expect desk.tab.count(css(".ending .down")) == 2
}

test "a yard that's unsolved and solved again has its finale from the start" {
  desk = solved_first_yard()
  desk.tab.click("Skip")
  desk.press("ctrl+z")
  expect desk.rack() == ["3", "4E4←"] and desk.base("E4") == 4
  desk.take_hint()
  expect desk.tab.is_visible("Solved. Stand well back!")
  expect desk.tab.texts(css(".ending li:has(small) b")) == ["3"]
  desk.tab.click("Start over")
  expect desk.rack() == ["3", "4"]
}

test "a drag turns the model, and moves no chimney" {
  desk = solved_first_yard()
  desk.tab.click("Skip")

  // The model's west corner reaches almost to the edge of the canvas, until it's turned.
  size = desk.tab.bounding_box(board()).width
  expect desk.tab.color_at(board(), size * 0.05, size * 0.58).a == 255
  desk.drag("C3", "D3")
  desk.press("h")
  expect desk.tab.color_at(board(), size * 0.05, size * 0.58).a == 0
  expect desk.tab.is_visible("Not a shed was touched.")
}

test "someone who asks for less motion is shown the end" {
  desk = first_yard()
  desk.tab.set_reduced_motion(true)
  desk.drag("E4", "A4")
  desk.drag("B2", "B5")
  expect desk.tab.is_visible("Not a shed was touched.")
  desk.tab.click("Watch again")
  expect desk.tab.is_visible("Skip")
}

test "the arrow keys turn the model too" {
  desk = solved_first_yard()
  desk.tab.click("Skip")
  size = desk.tab.bounding_box(board()).width
  expect desk.tab.color_at(board(), size * 0.05, size * 0.58).a == 255
  desk.tab.focus(board())
  desk.press("right right right")
  expect desk.tab.color_at(board(), size * 0.05, size * 0.58).a == 0
}
