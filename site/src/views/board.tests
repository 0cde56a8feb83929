import test_tabs { BrowserTab, TestColor, css, open_blank_tab }
import ../page { Desk, board, chimney, first_yard, open_in }
import ../rules/fall { Height }
import ../rules/samples { cell }

with test_tabs

test "the finale can be seen on a phone that's held sideways" {
  desk = first_yard()
  desk.tab.resize(667, 340)
  desk.tab.set_frame_rate(2)
  desk.tab.focus(board())
  desk.press("down right down enter down down down enter")
  desk.press("up right right right enter left left left left enter")
  expect desk.tab.is_visible("Solved. Stand well back!")
  model = desk.tab.bounding_box(board())
  expect model.y >= 0.0 and model.y + model.height <= 340.0
}

// The whole map is in the window, and so are these things, with none of them under it.
fn expect_in_sight(desk: Desk, window: (Int, Int), beside: [Text]) {
  map = desk.tab.bounding_box(board())
  others = beside.map(target => desk.tab.bounding_box(target))
  for box in others + [map] {
    expect box.x > -1.0 and box.x + box.width < F64(window.0) + 1.0
    expect box.y > -1.0 and box.y + box.height < F64(window.1) + 1.0
  }

  expect not others.any(box => box.overlaps(map)) and map.width >= 250.0
}

// These are phones both ways up, halves of a laptop's screen, a tablet and a short, wide window.
test "the map stays in sight through a hint and the finale, in a window of any shape" {
  set_time_limit(120s)
  window = each(
    (360, 560),
    (390, 664),
    (568, 320),
    (750, 340),
    (844, 340),
    (683, 700),
    (768, 730),
    (820, 1100),
    (1280, 400),
  )
  desk = first_yard()
  desk.tab.resize(window.0, window.1)
  desk.tab.set_frame_rate(2)
  expect_in_sight(desk, window, [])
  for _ in 0..2 {
    desk.tab.click("Hint")
    while desk.tab.is_visible("Rule them out") {
      expect_in_sight(desk, window, [css(".argument"), css(".spotlight"), "Rule them out"])
      desk.tab.click("Rule them out")
    }

    desk.tab.click("Fix it there")
    expect_in_sight(desk, window, [css(":focus")])
  }

  expect desk.tab.is_focused("Skip")
}

fn phone(has_touch: Bool) -> BrowserTab {
  tab = open_blank_tab()
  if has_touch { tab.add_touch_screen() }
  tab.resize(360, 640)
  tab
}

// A touch screen gets larger buttons.
test "on a small phone, the whole map, the rack and the buttons show together" {
  set_time_limit(120s)
  desk = open_in(phone(each(false, true)), "12")
  controls: List<Text> = [css("h1"), css(".rack"), css(".message"), "Pencil", "Undo", "Hint"]
  expect_in_sight(desk, (360, 640), controls)
  desk.tab.click("Pencil")
  desk.tab.click(chimney(7))
  expect_in_sight(desk, (360, 640), controls + [css(".study")])
  desk.drag("A8", "H8")
  desk.drag("J1", "J8")
  expect_in_sight(desk, (360, 640), controls + [css(".study")])
  expect not desk.tab.overflows_horizontally(css("html"))
}

test "on a phone, a hint shows why it isn't about the studied chimney along with its page" {
  set_time_limit(120s)
  window = each((360, 560), (360, 640), (390, 664), (568, 320), (844, 340))
  desk = open_in(phone(each(false, true)), "3")
  desk.tab.resize(window.0, window.1)
  desk.tab.click("Pencil")
  desk.tab.click(chimney(3))
  desk.tab.click("Hint")
  while desk.tab.is_visible("Rule them out") {
    expect_in_sight(desk, window, [css(".detour"), css(".spotlight"), "Rule them out"])
    desk.tab.click("Rule them out")
  }
}

// Turns the open hint to its conclusion. Each page has to show its parts with none over another.
fn expect_pages_in_sight(desk: Desk, window: (Int, Int)) {
  parts: List<Text> = [".hint h3", ".hint header button", ".detour", ".argument", ".spotlight"]
  loop {
    shown = (parts + [".hint .primary"]).map(it => css(it)).filter(it => desk.tab.is_visible(it))
    expect_in_sight(desk, window, shown)
    boxes = shown.map(target => desk.tab.bounding_box(target))
    for at, box in boxes { expect not boxes[..at].any(other => other.overlaps(box)) }
    if desk.tab.is_visible("Fix it there") { return }

    // A step on a named button would scroll to it.
    desk.press("enter")
  }
}

test "on a short phone, a hint that isn't about the studied chimney shows how to close it" {
  set_time_limit(120s)
  window = each((360, 640), (390, 664))
  (code, studied, usual) = each(("11", Height(5), 8), ("12", Height(8), 7))
  desk = open_in(phone(true), code)
  desk.tab.resize(window.0, window.1)
  for button in ["Pencil", chimney(studied), "Hint"] { desk.tab.tap(button) }
  expect desk.tab.is_visible("Where did the {usual} fall?")
    and desk.tab.is_visible("Close the hint")
  expect desk.tab.has_text(css(".detour"), "pin the {studied} down")
  expect_pages_in_sight(desk, window)
}

// With the 6 laid, yard 9 has every kind of page, and its 4 can't be pinned down.
test "on an upright phone, every page of a hint shows whole, wherever the page was scrolled to" {
  set_time_limit(120s)
  window = each((360, 640), (390, 664), (375, 667), (360, 780), (412, 915))
  desk = open_in(phone(each(true, false)), "9")
  desk.tab.resize(window.0, window.1)
  desk.drag("H2", "B2")
  desk.press("p")
  for has_notice in [false, true] {
    if has_notice { desk.tab.click(chimney(4)) }
    for distance in [-2000.0, 2000.0] {
      desk.tab.scroll_by(board(), 0.0, distance)
      desk.press("h")
      expect desk.tab.is_visible(css(".detour")) == has_notice
      expect_pages_in_sight(desk, window)
      desk.tab.click("Close the hint")
    }
  }
}

test "the five buttons fit their row in a narrow window" {
  (width, height) = each((320, 568), (568, 320), (1280, 800))
  desk = open_in(phone(true), "12")
  desk.tab.resize(width, height)
  desk.tab.tap("Pencil")
  expect not desk.tab.overflows_horizontally(css(".tools"))
    and not desk.tab.overflows_horizontally(css("html"))
}

type Means = touch | keyboard

fn tab_to(desk: Desk, target: Str) {
  for _ in 0..40 {
    if desk.tab.is_focused(target) { return }
    desk.press("tab")
  }

  panic("Tab never reaches {target}")
}

fn push(desk: Desk, means: Means, button: Str) {
  if means == :touch { return desk.tab.tap(button) }
  tab_to(desk, button)
  desk.press("enter")
}

fn choose(desk: Desk, means: Means, squares: Str) {
  for name in squares.words() {
    if means == :touch {
      (x, y) = desk.pixel(name)
      desk.tab.finger_down(board(), x, y)
      desk.tab.finger_up()
    } else {
      tab_to(desk, board())
      desk.press("up left ".repeat(desk.side))
      desk.press("right ".repeat(cell(name).column) + "down ".repeat(cell(name).row) + "enter")
    }
  }
}

test "squares can be noted and placements struck by touch alone, and by the keyboard alone" {
  set_time_limit(120s)
  means = each(Means.all)
  desk = open_in(phone(means == :touch), "1")
  push(desk, means, "Pencil")
  for counts in ["11 5", "10 3", "9 3", "12 5"] {
    choose(desk, means, "B2 D2")
    expect desk.counts() == counts and desk.message() == "A shed takes no note."
  }

  push(desk, means, chimney(4))
  choose(desk, means, "A1 E1")
  expect desk.counts() == "12 4"
}

test "a marker can be studied by touch alone, and by the keyboard alone" {
  set_time_limit(120s)
  means = each(Means.all)
  desk = open_in(phone(means == :touch), "12")
  push(desk, means, "Pencil")
  choose(desk, means, "A3")
  for name in ["The 7 west from H3", "The 8 west from I3", "The 9 west from J3"] {
    push(desk, means, "Next placement")
    expect desk.finding() == name
  }

  push(desk, means, "Pencil")
  choose(desk, means, "A8 J8")
  push(desk, means, "Pencil")
  choose(desk, means, "A3")
  expect desk.counts() == "73 45 31 22 11 8 8"
    and desk.finding() == "2 open placements can reach A3."
  choose(desk, means, "I3")
  expect desk.finding() == "1 open placement can reach A3."
  push(desk, means, "Start over")
  push(desk, means, "Pencil")
  choose(desk, means, "G2 G9")
  push(desk, means, "Pencil")
  choose(desk, means, "G1")
  expect desk.finding() == "Nothing left can reach G1."
}

// All that a pointer can do on the canvas.
type Deed = lay | lift | explain | turn_left | turn_right

fn ready_for(deed: Deed, browser: Str) -> Desk {
  desk = open_in(open_blank_tab(browser: browser), "1")
  desk.tab.set_reduced_motion(true)
  desk.drag("B2", "B5")
  if deed == :explain { desk.tab.click("Hint") }
  if deed is :turn_left | :turn_right { desk.drag("E4", "A4") }
  desk
}

fn by_pointer(desk: Desk, deed: Deed) {
  match deed {
    :lay => desk.drag("E1", "A1")
    :lift => desk.click("B2")
    :explain => {
      (x, y) = desk.pixel("E5", east: -0.36)
      desk.tab.point_at(board(), x, y)
    }
    :turn_left | :turn_right => {
      size = desk.tab.bounding_box(board()).width
      desk.tab.point_at(board(), size / 2.0, size / 2.0)
      desk.tab.pointer_down()
      desk.tab.point_at(board(), size * if deed == :turn_left { 0.375 } else { 0.625 }, size / 2.0)
      desk.tab.pointer_up()
    }
  }
}

// The cursor starts on B5, where the pointer left it.
fn by_keys(desk: Desk, deed: Deed) {
  desk.tab.focus(if deed == :explain { "Next placement" } else { board() })
  match deed {
    :lay => desk.press("up up up up right right right enter left left left left enter")
    :lift => desk.press("up up up enter")
    :explain => for _ in 0..100 {
      if desk.tab.has_text(css(".spotlight p"), "west from E5") { return }
      desk.press("enter")
    }
    :turn_left => desk.press("left left")
    :turn_right => desk.press("right right")
  }
}

// The words beside the canvas, and the colors along a line across it.
fn sight(desk: Desk) -> (List<Text>, List<TestColor>) {
  size = desk.tab.bounding_box(board()).width
  line = List.filled_by(16, at => desk.tab.color_at(board(), size * F64(at) / 16.0, size * 0.65))
  (desk.tab.texts(css("aside")), line)
}

test "whatever a pointer can do on the canvas, keys can do too" {
  set_time_limit(120s)
  deed = each(Deed.all)
  (pointed, typed) = (ready_for(deed, "mouse"), ready_for(deed, "keyboard"))
  before = sight(pointed)
  by_pointer(pointed, deed)
  by_keys(typed, deed)
  expect sight(pointed) != before and sight(typed) == sight(pointed)
}
