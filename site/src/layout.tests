// What shows together in windows of each shape.
import test_tabs { css, open_tab }
import ./page { Desk, board, chimney, first_yard, open_in, phone }
import ./rules/fall { Height }

with test_tabs

// The whole map is in the window, and so are these things, with none of them under it.
fn expect_in_sight(desk: Desk, window: (Int, Int), beside: [Text]) {
  map = desk.tab.bounding_box(board())
  others = beside.map(target => desk.tab.bounding_box(target))
  for box in others + [map] {
    expect box.x > -1.0 and box.x + box.width < F64(window.0) + 1.0
    expect box.y > -1.0 and box.y + box.height < F64(window.1) + 1.0
  }

  expect not others.any(box => box.overlaps(map)) and map.width >= 250.0
}

test "the finale can be seen on a phone that's held sideways" {
  desk = first_yard()
  desk.tab.resize(667, 340)
  desk.tab.set_frame_rate(2)
  desk.tab.focus(board())
  desk.press("down right down enter down down down enter")
  desk.press("up right right right enter left left left left enter")
  expect desk.tab.is_visible("Solved. Stand well back!")
  model = desk.tab.bounding_box(board())
  expect model.y >= 0.0 and model.y + model.height <= 340.0
}

// These are phones both ways up, halves of a laptop's screen, a tablet and a short, wide window.
test "the map stays in sight through a hint and the finale, in a window of any shape" {
  set_time_limit(120s)
  window = each(
    (360, 560),
    (390, 664),
    (568, 320),
    (750, 340),
    (844, 340),
    (683, 700),
    (768, 730),
    (820, 1100),
    (1280, 400),
  )
  desk = first_yard()
  desk.tab.resize(window.0, window.1)
  desk.tab.set_frame_rate(2)
  expect_in_sight(desk, window, [])
  for _ in 0..2 {
    desk.tab.click("Hint")
    while desk.tab.is_visible("Rule them out") {
      expect_in_sight(desk, window, [css(".argument"), css(".spotlight"), "Rule them out"])
      desk.tab.click("Rule them out")
    }

    desk.tab.click("Fix it there")
    expect_in_sight(desk, window, [css(":focus")])
  }

  expect desk.tab.is_focused("Skip")
}

// A touch screen gets larger buttons.
test "on a small phone, the whole map, the rack and the buttons show together" {
  set_time_limit(120s)
  desk = open_in(phone(each(false, true)), "12")
  controls: List<Text> = [css("h1"), css(".rack"), css(".message"), "Pencil", "Undo", "Hint"]
  expect_in_sight(desk, (360, 640), controls)
  desk.tab.click("Pencil")
  desk.tab.click(chimney(7))
  expect_in_sight(desk, (360, 640), controls + [css(".study")])
  desk.drag("A8", "H8")
  desk.drag("J1", "J8")
  expect_in_sight(desk, (360, 640), controls + [css(".study")])
  expect not desk.tab.overflows_horizontally(css("html"))
}

test "on a phone, a hint shows why it isn't about the studied chimney along with its page" {
  set_time_limit(120s)
  window = each((360, 560), (360, 640), (390, 664), (568, 320), (844, 340))
  desk = open_in(phone(each(false, true)), "3")
  desk.tab.resize(window.0, window.1)
  desk.tab.click("Pencil")
  desk.tab.click(chimney(3))
  desk.tab.click("Hint")
  while desk.tab.is_visible("Rule them out") {
    expect_in_sight(desk, window, [css(".detour"), css(".spotlight"), "Rule them out"])
    desk.tab.click("Rule them out")
  }
}

// Turns the open hint to its conclusion. Each page has to show its parts with none over another.
fn expect_pages_in_sight(desk: Desk, window: (Int, Int)) {
  parts: List<Text> = [".hint h3", ".hint header button", ".detour", ".argument", ".spotlight"]
  loop {
    shown = (parts + [".hint .primary"]).map(it => css(it)).filter(it => desk.tab.is_visible(it))
    expect_in_sight(desk, window, shown)
    boxes = shown.map(target => desk.tab.bounding_box(target))
    for at, box in boxes { expect not boxes[..at].any(other => other.overlaps(box)) }
    if desk.tab.is_visible("Fix it there") { return }

    // A step on a named button would scroll to it.
    desk.press("enter")
  }
}

test "on a short phone, a hint that isn't about the studied chimney shows how to close it" {
  set_time_limit(120s)
  window = each((360, 640), (390, 664))
  (code, studied, usual) = each(("11", Height(5), 8), ("12", Height(8), 7))
  desk = open_in(phone(true), code)
  desk.tab.resize(window.0, window.1)
  for button in ["Pencil", chimney(studied), "Hint"] { desk.tab.tap(button) }
  expect desk.tab.is_visible("Where did the {usual} fall?")
    and desk.tab.is_visible("Close the hint")
  expect desk.tab.has_text(css(".detour"), "pin the {studied} down")
  expect_pages_in_sight(desk, window)
}

// With the 6 laid, yard 9 has every kind of page, and its 4 can't be pinned down.
test "on an upright phone, every page of a hint shows whole, wherever the page was scrolled to" {
  set_time_limit(120s)
  window = each((360, 640), (390, 664), (375, 667), (360, 780), (412, 915))
  desk = open_in(phone(each(true, false)), "9")
  desk.tab.resize(window.0, window.1)
  desk.drag("H2", "B2")
  desk.press("p")
  for has_notice in [false, true] {
    if has_notice { desk.tab.click(chimney(4)) }
    for distance in [-2000.0, 2000.0] {
      desk.tab.scroll_by(board(), 0.0, distance)
      desk.press("h")
      expect desk.tab.is_visible(css(".detour")) == has_notice
      expect_pages_in_sight(desk, window)
      desk.tab.click("Close the hint")
    }
  }
}

test "the five buttons fit their row in a narrow window" {
  (width, height) = each((320, 568), (568, 320), (1280, 800))
  desk = open_in(phone(true), "12")
  desk.tab.resize(width, height)
  desk.tab.tap("Pencil")
  expect not desk.tab.overflows_horizontally(css(".tools"))
    and not desk.tab.overflows_horizontally(css("html"))
}

test "the largest yard and its hint fit a small phone" {
  tab = open_tab("/?yard=12")
  tab.resize(340, 700)
  expect not tab.overflows_horizontally(css("html"))
    and not tab.overflows_horizontally(css(".rack"))
  tab.click("Hint")
  expect not tab.overflows_horizontally(css("html"))
}
