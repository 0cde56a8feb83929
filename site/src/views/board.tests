import test_tabs { css }
import ../page { Desk, board, first_yard }

with test_tabs

test "the finale can be seen on a phone that's held sideways" {
  desk = first_yard()
  desk.tab.resize(667, 340)
  desk.tab.set_frame_rate(2)
  desk.tab.focus(board())
  desk.press("down right down enter down down down enter")
  desk.press("up right right right enter left left left left enter")
  expect desk.tab.is_visible("Solved. Stand well back!")
  model = desk.tab.bounding_box(board())
  expect model.y >= 0.0 and model.y + model.height <= 340.0
}

// The whole map is in the window, and so are these things, with none of them under it.
fn expect_in_sight(desk: Desk, window: (Int, Int), beside: [Text]) {
  map = desk.tab.bounding_box(board())
  others = beside.map(target => desk.tab.bounding_box(target))
  for box in others + [map] {
    expect box.x > -1.0 and box.x + box.width < F64(window.0) + 1.0
    expect box.y > -1.0 and box.y + box.height < F64(window.1) + 1.0
  }

  expect not others.any(box => box.overlaps(map)) and map.width >= 250.0
}

// These are phones both ways up, halves of a laptop's screen, a tablet and a short, wide window.
test "the map stays in sight through a hint and the finale, in a window of any shape" {
  set_time_limit(120s)
  window = each(
    (360, 560),
    (390, 664),
    (568, 320),
    (750, 340),
    (844, 340),
    (683, 700),
    (768, 730),
    (820, 1100),
    (1280, 400),
  )
  desk = first_yard()
  desk.tab.resize(window.0, window.1)
  desk.tab.set_frame_rate(2)
  expect_in_sight(desk, window, [])
  for _ in 0..2 {
    desk.tab.click("Hint")
    while desk.tab.is_visible("Rule them out") {
      expect_in_sight(desk, window, [css(".argument"), css(".spotlight"), "Rule them out"])
      desk.tab.click("Rule them out")
    }

    desk.tab.click("Fix it there")
    expect_in_sight(desk, window, [css(":focus")])
  }

  expect desk.tab.is_focused("Skip")
}
