import test_tabs { css, open_blank_tab, wait }
import ../page { Desk, Pointer, choose_in, first_yard, open_yard }
import ../stored { save_key }

with test_tabs

test "a double click on a tile in Yards opens its yard and lifts nothing, but a separate one lifts" {
  set_time_limit(120s)
  pointer = each(Pointer.all)
  eleventh = open_yard("11")
  tab = eleventh.tab
  eleventh.drag("H7", "E7")
  base = eleventh.over("H7")
  choose_in(tab, 1).tab.click("Yards")
  eleventh.press_at(pointer, base, is_double: true)
  expect eleventh.title() == "11. Fletton Sidings" and eleventh.rack()[0] == "3H7←"
  expect open_yard("11").rack()[0] == "3H7←"
  wait(1s)
  eleventh.press_at(pointer, base)
  expect eleventh.message() == "The 3 is off the map again."
}

test "a double click on the last Rule them out shows the conclusion, and a separate one fixes it" {
  pointer = each(Pointer.all)
  desk = first_yard()
  desk.tab.click("Hint")
  for _ in 0..3 { desk.tab.click("Rule them out") }
  wait(1s)
  desk.press_at(pointer, desk.across("Rule them out"), is_double: true)
  expect desk.tab.texts(css(".argument"))
    == ["Only one placement is left. The 4 fell west from E4."]
  expect desk.tab.stored(:local, save_key) is none
  wait(1s)
  desk.press_at(pointer, desk.across("Fix it there"))
  expect desk.rack() == ["3", "4E4←"]
}

// All that goes away when it's pressed, and so leaves something else under the pointer.
type Cover = yards | help | notice | last_page | conclusion | close_button | finale

// Begins yard 1 afresh, lays the 3 and puts a cover up. Gives the points at which to press that.
fn put_up(desk: Desk, cover: Cover, has_pencil: Bool) -> List<(F64, F64)> {
  tab = desk.tab
  tab.store(:local, save_key, none)
  tab.visit("/?yard=1")
  tab.set_storage_full(cover == :notice)
  desk.drag("B2", "B5")
  tab.set_storage_full(false)
  if has_pencil { desk.press("p") }
  beneath = [desk.over("B2"), desk.across(css(".rack li:first-child")), desk.across("Start over")]
  match cover {
    :yards => tab.click("Yards")
    :help => tab.click("How to play")
    :notice => {}
    :last_page | :conclusion => desk.read_hint()
    :close_button => tab.click("Hint")
    :finale => desk.drag("E4", "A4")
  }

  if cover == :last_page { tab.click("Back") }
  wait(1s)
  button = match cover {
    :yards => return beneath + [desk.across(css(".tile[aria-current]")), desk.across("Close")]
    :help => return beneath + [desk.across("Close")]
    :notice => "Dismiss"
    :last_page => "Rule them out"
    :conclusion => "Fix it there"
    :close_button => "Close the hint"
    :finale => "Start over"
  }

  [0.1, 0.5, 0.9].map(share => desk.across(button, share: share))
}

test "whatever a click or a tap uncovers, a double one saves just what a single one does" {
  set_time_limit(120s)
  (cover, pointer) = (each(Cover.all), each(Pointer.all))
  desk = Desk(open_blank_tab(), "1")
  desk.tab.set_reduced_motion(true)
  if pointer == :finger { desk.tab.resize(390, 664) }

  // With the pencil on, a press on nearly any square is a move.
  has_pencil = pointer == :finger and cover != :finale
  points = put_up(desk, cover, has_pencil)
  desk.press_at(pointer, points[0])
  single = desk.tab.stored(:local, save_key)
  for at in 0..points.size {
    desk.press_at(pointer, put_up(desk, cover, has_pencil)[at], is_double: true)
    expect desk.tab.stored(:local, save_key) == single
  }
}

test "quick presses all count through a hint's earlier pages, and then stop at its conclusion" {
  pointer = each(Pointer.all)
  desk = first_yard()
  desk.tab.click("Hint")
  wait(1s)
  point = desk.across("Rule them out")
  for ledger in ["100 −92 −1 −2 5", "100 −92 −1 −2 −4 1"] {
    desk.press_at(pointer, point, is_double: true)
    expect desk.tab.texts(css(".ledger dd")).join(" ") == ledger
  }

  for _ in 0..3 {
    wait(300ms)
    desk.press_at(:finger, point)
    expect desk.tab.is_visible("Fix it there")
  }

  desk.press("enter")
  expect desk.rack() == ["3", "4E4←"]
}

test "both halves count on the map and on Undo, which stay where they are" {
  pointer = each(Pointer.all)
  desk = first_yard()
  desk.drag("B2", "B5")
  desk.drag("E1", "A1")
  desk.press_at(pointer, desk.across("Undo"), is_double: true)
  expect desk.rack() == ["3", "4"]
  desk.press("p")
  desk.press_at(pointer, desk.over("C1"), is_double: true)
  expect desk.note("C1") == "no rubble"
}

test "a quick tap on the next button along counts" {
  desk = first_yard()
  desk.drag("B2", "B5")
  desk.press_at(:finger, desk.across("Undo", share: 0.9))
  expect desk.rack() == ["3", "4"]
  desk.press_at(:finger, desk.across("Redo", share: 0.1))
  expect desk.rack() == ["3B2↓", "4"]
}
