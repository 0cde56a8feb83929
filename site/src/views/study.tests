import test_tabs { css }
import ../page { Desk, board, chimney, pencil_in }
import ../picture/colors
import ../rules/fall { Height }

with test_tabs

test "a studied chimney has an arrow for each open placement, until it's chosen again" {
  desk = pencil_in("1")
  desk.tab.click("The 4, 5 open placements")
  open: List<Text> = [
    "east from A1", "south from B1", "west from E4", "north from B5", "north from E5",
  ]
  expect desk.arrows(colors.ink) == open and desk.finding() == "The 4 has 5 open placements."
  expect desk.step_through() == open.map(course => "The 4 {course}")
  desk.tab.click("Previous placement")
  expect desk.tab.texts(css(".study p")) == ["The 4 north from E5 5 of 5"]
  expect desk.framed(colors.paint_for(4), 0.42) == ["E1", "E5"]
  desk.tab.click(chimney(4))
  expect desk.arrows(colors.ink).is_empty() and desk.finding() == ""
}

test "one thing is studied at a time, and Escape or turning the pencil off stops that" {
  desk = pencil_in("1")
  desk.click("A4")
  expect desk.finding() == "1 open placement can reach A4."
  desk.click("B3")
  expect desk.finding().ends_with("can reach B3.")
  desk.click("B3")
  expect desk.finding() == ""
  desk.click("A4")
  desk.tab.click(chimney(4))
  desk.tab.click(chimney(3))
  expect desk.finding() == "The 3 has 12 open placements."
  expect desk.tab.texts(css(".rack [aria-pressed=true] b")) == ["3"]
  desk.press(each("escape", "p p"))
  expect desk.finding() == "" and desk.counts() == "12 5"
}

test "pointing at an arrow draws its fall and names it, but lays no rubble" {
  desk = pencil_in("1")
  desk.tab.click(chimney(4))
  (x, y) = desk.pixel("E4", east: -0.36)
  desk.tab.point_at(board(), x, y)
  expect desk.finding() == "The 4 west from E4" and desk.marker("A4") == "short"
  expect desk.framed(colors.paint_for(4), 0.42) == ["A4", "E4"]
  desk.point_at("D3")
  expect desk.finding() == "The 4 has 5 open placements."
  expect desk.framed(colors.paint_for(4), 0.42).is_empty()
}

// The heights that are drawn alone on the squares east of A3, as told by their paint.
fn heights_in_row_3(desk: Desk) -> List<Text> {
  heights: List<Height> = [3, 4, 5, 6, 7, 8, 9]
  "G3 H3 I3 J3".words().list().flat_map(name => {
    paint = desk.color(name, east: 0.3)
    heights.filter(height => colors.paint_for(height) == paint).map(height => "{height} on {name}")
  })
}

test "a studied marker shows the unlaid chimneys that can reach it, with their heights" {
  set_time_limit(120s)
  desk = pencil_in("12")
  desk.click("A3")
  expect desk.arrows(colors.ink) == ["west from H3", "west from I3", "west from J3"]
  expect heights_in_row_3(desk) == ["7 on H3", "8 on I3", "9 on J3"]
  expect desk.step_through() == ["The 7 west from H3", "The 8 west from I3", "The 9 west from J3"]
  desk.press("p")
  desk.drag("A8", "J8")
  desk.press("p")
  desk.click("A3")
  expect desk.counts() == "73 45 31 22 11 8 8" and heights_in_row_3(desk) == ["7 on H3", "8 on I3"]
  desk.click("I3")
  expect desk.note("I3") == "no base" and desk.step_through() == ["The 7 west from H3"]
  desk.tab.click("Start over")
  desk.press("p")
  desk.drag("G2", "G9")
  desk.press("p")
  desk.click("G1")
  expect desk.tab.is_visible("Nothing left can reach G1.") and desk.step_through().is_empty()
}

test "where placements share an arrow, each can be pointed at by its height" {
  desk = pencil_in("1")
  desk.click("C4")
  for (east, name) in [(-0.07, "The 3 west from E4"), (0.29, "The 4 west from E4")] {
    (x, y) = desk.pixel("E4", east: east)
    desk.tab.point_at(board(), x, y)
    expect desk.finding() == name
  }
}
