import test_tabs { TestColor, css, open_blank_tab }
import ../page { Desk, board, first_yard, open_in }

with test_tabs

// All that a pointer can do on the canvas.
type Deed = lay | lift | explain | turn_left | turn_right

fn ready_for(deed: Deed, browser: Str) -> Desk {
  desk = open_in(open_blank_tab(browser: browser), "1")
  desk.tab.set_reduced_motion(true)
  desk.drag("B2", "B5")
  if deed == :explain { desk.tab.click("Hint") }
  if deed is :turn_left | :turn_right { desk.drag("E4", "A4") }
  desk
}

fn by_pointer(desk: Desk, deed: Deed) {
  match deed {
    :lay => desk.drag("E1", "A1")
    :lift => desk.click("B2")
    :explain => {
      (x, y) = desk.pixel("E5", east: -0.36)
      desk.tab.point_at(board(), x, y)
    }
    :turn_left | :turn_right => {
      size = desk.tab.bounding_box(board()).width
      desk.tab.point_at(board(), size / 2.0, size / 2.0)
      desk.tab.pointer_down()
      desk.tab.point_at(board(), size * if deed == :turn_left { 0.375 } else { 0.625 }, size / 2.0)
      desk.tab.pointer_up()
    }
  }
}

// The cursor starts on B5, where the pointer left it.
fn by_keys(desk: Desk, deed: Deed) {
  desk.tab.focus(if deed == :explain { "Next placement" } else { board() })
  match deed {
    :lay => desk.press("up up up up right right right enter left left left left enter")
    :lift => desk.press("up up up enter")
    :explain => for _ in 0..100 {
      if desk.tab.has_text(css(".spotlight p"), "west from E5") { return }
      desk.press("enter")
    }
    :turn_left => desk.press("left left")
    :turn_right => desk.press("right right")
  }
}

// The words beside the canvas, and the colors along a line across it.
fn sight(desk: Desk) -> (List<Text>, List<TestColor>) {
  size = desk.tab.bounding_box(board()).width
  line = List.filled_by(16, at => desk.tab.color_at(board(), size * F64(at) / 16.0, size * 0.65))
  (desk.tab.texts(css("aside")), line)
}

test "whatever a pointer can do on the canvas, keys can do too" {
  set_time_limit(120s)
  deed = each(Deed.all)
  (pointed, typed) = (ready_for(deed, "mouse"), ready_for(deed, "keyboard"))
  before = sight(pointed)
  by_pointer(pointed, deed)
  by_keys(typed, deed)
  expect sight(pointed) != before and sight(typed) == sight(pointed)
}

test "the canvas is named for the plan, the pencil or the finale, and a hint doesn't rename it" {
  desk = first_yard()
  for start in ["Map of the yard. ", "Map of the yard, with the pencil on. "] {
    name = desk.tab.name_of(board())
    expect name.starts_with(start)
    desk.press("h")
    expect desk.tab.is_visible("Rule them out") and desk.tab.name_of(board()) == name
    desk.press("p")
  }

  // The pencil stays on behind the finale, and doesn't show.
  desk.press("p")
  desk.tab.set_reduced_motion(true)
  for _ in 0..2 { desk.take_hint() }
  expect desk.tab.name_of(board()).starts_with("Model of the yard, ")
  expect not desk.tab.is_visible("Pencil on")
  desk.tab.click("Start over")
  expect desk.tab.is_visible("Pencil on")
}
