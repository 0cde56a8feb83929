import test_tabs
import ../page { board, first_yard }
import ../picture/colors

with test_tabs

test "a drag lays the chimney of that length, with three, two and one loads" {
  desk = first_yard()
  desk.drag("E1", "E5")
  expect desk.base("E1") == 4
  expect ["E2", "E3", "E4", "D1"].map(name => desk.bricks(name)) == [3, 2, 2, 0]
  expect desk.marker("E5") == "over"
  expect desk.message() == "The 4 lies south from E1. There’s too much rubble on E5."
}

test "a chimney that's laid again moves, and loads add up where falls cross" {
  desk = first_yard()
  desk.drag("C1", "C4")
  desk.drag("E3", "B3")
  expect desk.base("C1") is none and desk.bricks("C3") == 2
  desk.drag("B1", "B5")
  expect desk.bricks("B5") == 1 and desk.marker("B3") == "exact" and desk.marker("B4") == "short"
  expect desk.message()
    == "The 4 lies south from B1. Every chimney is down, but there’s too little rubble on A4."
}

test "a click on the base and a click on the tip lay a chimney, and another on the base lifts it" {
  desk = first_yard()
  desk.click("E4")
  expect desk.message() == "If a chimney stood on E4, where did its tip land?"
  desk.click("C4")
  expect desk.message() == "No chimney here is 2 squares tall."
  desk.click("A4")
  expect desk.base("E4") == 4 and desk.marker("A4") == "exact"
  desk.click("E4")
  expect desk.message() == "The 4 is off the map again."
  expect desk.base("E4") is none and desk.marker("A4") == "short"
}

test "a click that isn't in line with the chosen base, or is next to it, chooses another" {
  desk = first_yard()
  desk.click("E4")
  desk.click("B1")
  desk.click("B2")
  desk.click("B5")
  expect desk.message() == "The 3 lies south from B2."
}

test "a fall onto a shed or a base is refused" {
  desk = first_yard()
  desk.drag("B2", "E2")
  expect desk.message() == "The 3 would hit the shed at D2." and desk.base("B2") is none
  desk.click("D2")
  expect desk.message() == "No chimney stood on a shed."
  desk.drag("E4", "A4")
  desk.drag("E1", "E4")
  expect desk.message() == "The 3 and the 4 can’t lie like that: no fall touches a base."
  expect desk.base("E1") is none and desk.base("E4") == 4
}

test "the markers show what a drag would do, and it's called off by going back or off the canvas" {
  desk = first_yard()
  desk.stretch("E4", "A4")
  expect desk.marker("A4") == "exact"
  desk.point_at("E4")
  desk.tab.pointer_up()
  expect desk.marker("A4") == "short"
  desk.stretch("E4", "A4")
  desk.tab.point_at(board(), -30.0, 400.0)
  desk.tab.pointer_up()
  expect desk.marker("A4") == "short" and desk.base("E4") is none
}

test "a drag may end on the grass, but can't begin there" {
  desk = first_yard()
  (below, beside) = (desk.pixel("B5", south: 0.8), desk.pixel("E4", east: 0.8))
  desk.point_at("B2")
  desk.tab.pointer_down()
  desk.tab.point_at(board(), below.0, below.1)
  desk.tab.pointer_up()
  expect desk.message() == "The 3 lies south from B2."
  desk.tab.point_at(board(), beside.0, beside.1)
  desk.tab.pointer_down()
  desk.point_at("A4")
  desk.tab.pointer_up()
  expect desk.rack() == ["3B2↓", "4"] and desk.message() == "The 3 lies south from B2."
}

test "a finger lays a chimney, whatever a second finger does, unless it's interrupted" {
  desk = first_yard()
  (base, tip, stray) = (desk.pixel("E4"), desk.pixel("A4"), desk.pixel("B1"))
  desk.tab.finger_down(board(), base.0, base.1)
  desk.tab.finger_move(board(), tip.0, tip.1)
  desk.tab.cancel_touch()
  expect desk.base("E4") is none
  desk.tab.finger_down(board(), base.0, base.1)
  desk.tab.finger_move(board(), tip.0, tip.1)
  desk.tab.finger_down(board(), stray.0, stray.1, finger: 2)
  desk.tab.finger_up(finger: 2)
  desk.tab.finger_up()
  expect desk.message() == "The 4 lies west from E4."
}

test "a chosen base shows where each chimney's tip could land, and a refused drag shows why" {
  desk = first_yard()
  desk.click("E4")
  expect desk.framed(colors.paint_for(3), 0.42) == ["E1", "B4"]
  expect desk.framed(colors.paint_for(4), 0.42) == ["A4"]
  desk.stretch("B2", "E2")
  expect desk.framed(colors.bad, 0.475) == ["D2"]
}

test "a drag that's refused for a clash frames the base that would be hit, whichever that is" {
  desk = first_yard()
  desk.drag("E4", "A4")
  desk.stretch("E1", "E4")
  expect desk.framed(colors.bad, 0.475) == ["E4"]
  desk.tab.pointer_up()
  desk.stretch("B4", "B1")
  expect desk.framed(colors.bad, 0.475) == ["B4"]
}

test "a chosen base is forgotten in another yard" {
  desk = first_yard()
  desk.click("E4")
  desk.tab.click("Yards")
  desk.tab.click("2. Claypit Lane")
  desk.tab.back()
  desk.click("A4")
  expect desk.message() == "If a chimney stood on A4, where did its tip land?"
}
