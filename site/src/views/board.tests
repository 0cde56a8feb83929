import test_tabs
import ../page { board, first_yard }

with test_tabs

test "the finale can be seen on a phone that's held sideways" {
  desk = first_yard()
  desk.tab.resize(667, 340)
  desk.tab.set_frame_rate(2)
  desk.tab.focus(board())
  desk.press("down right down enter down down down enter")
  desk.press("up right right right enter left left left left enter")
  expect desk.tab.is_visible("Solved. Stand well back!")
  model = desk.tab.bounding_box(board())
  expect model.y >= 0.0 and model.y + model.height <= 340.0
}
