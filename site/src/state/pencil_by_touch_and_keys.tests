// The pencil needs no mouse.
import test_tabs
import ../page { Desk, board, chimney, open_in, phone }
import ../rules/samples { cell }

with test_tabs

type Means = touch | keyboard

fn push(desk: Desk, means: Means, button: Str) {
  if means == :touch { return desk.tab.tap(button) }
  desk.tab_to(button)
  desk.press("enter")
}

fn choose(desk: Desk, means: Means, squares: Str) {
  for name in squares.words() {
    if means == :touch {
      (x, y) = desk.pixel(name)
      desk.tab.finger_down(board(), x, y)
      desk.tab.finger_up()
    } else {
      desk.tab_to(board())
      desk.press("up left ".repeat(desk.side))
      desk.press("right ".repeat(cell(name).column) + "down ".repeat(cell(name).row) + "enter")
    }
  }
}

test "squares can be noted and placements struck by touch alone, and by the keyboard alone" {
  set_time_limit(120s)
  means = each(Means.all)
  desk = open_in(phone(means == :touch), "1")
  push(desk, means, "Pencil")
  for counts in ["11 5", "10 3", "9 3", "12 5"] {
    choose(desk, means, "B2 D2")
    expect desk.counts() == counts and desk.message() == "A shed takes no note."
  }

  push(desk, means, chimney(4))
  choose(desk, means, "A1 E1")
  expect desk.counts() == "12 4"
}

test "a marker can be studied by touch alone, and by the keyboard alone" {
  set_time_limit(120s)
  means = each(Means.all)
  desk = open_in(phone(means == :touch), "12")
  push(desk, means, "Pencil")
  choose(desk, means, "A3")
  for name in ["The 7 west from H3", "The 8 west from I3", "The 9 west from J3"] {
    push(desk, means, "Next placement")
    expect desk.finding() == name
  }

  push(desk, means, "Pencil")
  choose(desk, means, "A8 J8")
  push(desk, means, "Pencil")
  choose(desk, means, "A3")
  expect desk.counts() == "73 45 31 22 11 8 8"
    and desk.finding() == "2 open placements can reach A3."
  choose(desk, means, "I3")
  expect desk.finding() == "1 open placement can reach A3."
  push(desk, means, "Start over")
  push(desk, means, "Pencil")
  choose(desk, means, "G2 G9")
  push(desk, means, "Pencil")
  choose(desk, means, "G1")
  expect desk.finding() == "Nothing left can reach G1."
}
