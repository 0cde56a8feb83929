import test_tabs { open_blank_tab, open_tab, wait }
import ../page { Desk, first_yard, open_in, open_yard, solved_first_yard }

with test_tabs

test "choosing a yard opens it with nothing left over from the last, and Back returns" {
  desk = first_yard()
  desk.drag("E4", "A4")
  desk.click("B2")
  desk.tab.click("Hint")
  desk.tab.click("Yards")
  desk.tab.click("5. Canal Wharf")
  expect desk.title() == "5. Canal Wharf" and desk.tab.address() == "/?yard=5"
  expect desk.rack() == ["3", "4", "5", "6"] and desk.tab.is_disabled("Undo")
  wharf = Desk(desk.tab, "5")
  wharf.drag("B1", "B7")
  expect wharf.base("B1") == 6 and wharf.marker("B7") == "exact" and wharf.marker("B2") == "short"
  desk.tab.back()
  expect desk.title() == "1. Potter’s Corner"
}

test "a solved yard leads on to the next" {
  desk = solved_first_yard()
  desk.tab.click("Next yard")
  expect desk.title() == "2. Claypit Lane" and desk.rack() == ["3", "4", "5"]
}

test "a solved daily yard leads on to a medium one" {
  set_time_limit(120s)
  desk = open_yard("2027-01-08")
  desk.tab.set_reduced_motion(true)
  for (base, tip) in [("B2", "B5"), ("G2", "C2"), ("A8", "A3"), ("C8", "C2"), ("H5", "A5")] {
    desk.drag(base, tip)
  }

  desk.tab.click("Next yard")
  wait(1s)
  expect desk.title().starts_with("Medium yard no. ") and desk.rack() == ["3", "4", "5", "6", "7"]
}

test "hints alone solve the last yard, and a fresh one follows it" {
  set_time_limit(120s)
  desk = open_yard("12")
  desk.tab.set_reduced_motion(true)
  for _ in 0..7 { desk.take_hint() }
  expect desk.tab.is_visible("Not a shed was touched.")
  desk.tab.click("Next yard")
  wait(1s)
  expect desk.title().starts_with("Large yard no. ") and desk.rack().size == 6
}

test "a fresh yard's link opens the same yard in the browser as the rules make" {
  desk = Desk(open_tab("/?yard=small-77"), "small-77")
  expect desk.tab.is_visible("Surveying the yard…")
  wait(1s)
  expect desk.title() == "Small yard no. 77"
  for fall in Works.fresh(:small, 77).puzzle().answer { desk.drag_along(fall) }
  expect desk.tab.is_visible("Solved. Stand well back!")
}

test "today's yard goes by the player's own date" {
  tab = open_blank_tab()
  tab.set_time_zone("Pacific/Honolulu")
  desk = open_in(tab, "1")
  desk.tab.click("Yards")
  desk.tab.click("Today’s yard")
  wait(1s)
  expect desk.title() == "Daily yard, 2027-02-28" and desk.rack().size == 5
}

test "a broken link opens another yard, and says so" {
  desk = Desk(open_tab("/?yard=13"), "1")
  expect desk.title() == "1. Potter’s Corner"
  expect desk.tab.is_visible("That link doesn’t name a yard, so here’s another.")
}

test "each size of fresh yard is of that size, and the next is another of the same" {
  set_time_limit(120s)
  desk = first_yard()
  desk.tab.set_reduced_motion(true)
  for (label, chimneys) in [("Large", 6), ("Medium", 5), ("Small", 3)] {
    desk.tab.click("Yards")
    desk.tab.click(label)
    wait(1s)
    expect desk.title().starts_with("{label} yard no. ") and desk.rack().size == chimneys
  }

  solved = desk.title()
  for _ in 0..3 { desk.take_hint() }
  desk.tab.click("Next yard")
  wait(1s)
  expect desk.title().starts_with("Small yard no. ") and desk.title() != solved
}

test "a shortcut leaves the last yard alone while the next is being surveyed" {
  desk = first_yard()
  desk.drag("E4", "A4")
  desk.tab.click("Yards")
  desk.tab.click("Small")
  desk.press("ctrl+z")
  expect desk.tab.is_visible("Surveying the yard…")
  wait(1s)
  desk.tab.back()
  expect desk.rack() == ["3", "4E4←"]
}

test "a broken link says so, even if the yard that opens in its place is solved" {
  desk = solved_first_yard()
  desk.tab.visit("/?yard=smal-77")
  expect desk.tab.is_visible("Solved. Stand well back!")
  expect desk.tab.is_visible("That link doesn’t name a yard, so here’s another.")
}

test "a link is called broken just when it is, whatever yard was open last" {
  set_time_limit(120s)
  (last, hints) = each(("1", 0), ("1", 1), ("1", 2), ("small-77", 3))
  desk = open_yard(last)
  desk.tab.set_reduced_motion(true)
  wait(1s)
  for _ in 0..hints { desk.take_hint() }
  notice = "That link doesn’t name a yard, so here’s another."
  for (query, is_broken) in [("", false), ("?yard={last}", false), ("?yard=2027-02-30", true)] {
    desk.tab.visit("/{query}")
    wait(1s)
    expect desk.tab.address() == "/?yard={last}" and desk.tab.is_visible(notice) == is_broken
  }

  desk.tab.click("Yards")
  desk.tab.click("2. Claypit Lane")
  expect not desk.tab.is_visible(notice)
}
