import test_tabs { css }
import ../page { Desk, board, chimney, first_yard, open_yard, pencil_in }
import ../picture/colors { Color }
import ../rules/grid

with test_tabs

fn gap_to_red(color: Color) -> Int {
  red = colors.bad
  (color.red - red.red).abs() + (color.green - red.green).abs() + (color.blue - red.blue).abs()
}

// The placements whose arrows take the bare map from a fifth to three fifths of the way to red.
fn faint_arrows(desk: Desk, bare: Map<Text, Color>) -> List<Text> {
  desk.arrow_colors()
    .filter((_, drawn) => drawn != colors.ink)
    .filter((name, drawn) => 40 <= 100 * gap_to_red(drawn) / gap_to_red(bare[name]) <= 80)
    .keys()
}

// The 4 spans the first yard, and only rows 1 and 4 and columns B and E are free of sheds.
test "a hint goes through every placement before it fixes the one that's left" {
  set_time_limit(120s)
  desk = first_yard()
  desk.tab.click("Hint")
  expect desk.shown("h3") == "Where did the 4 fall?"
  expect desk.shown(".ledger dd") == "100 −92 8"
  expect desk.arrows(colors.ink) == [
    "east from A1", "south from B1", "south from E1", "west from E1", "east from A4",
    "west from E4", "north from B5", "north from E5",
  ]
  expect desk.shown(".spotlight p") == "If it fell south from D1, it would touch the shed at D2."

  desk.tab.click("Rule them out")
  expect desk.shown(".spotlight p")
    == "If it fell east from A4, its base would be under 1 load of rubble."

  desk.tab.click("Rule them out")
  expect desk.shown(".argument")
    == "Of the 7 left, 2 would put more rubble on a marker than was measured."
  expect desk.shown(".spotlight p")
    == "If it fell west from E1, A1 would have 1 load, but it measures 0."
  expect desk.marker("A1") == "over" and desk.marker("E5") == "exact"
  desk.tab.click("Next placement")
  expect desk.shown(".spotlight p")
    == "If it fell south from E1, E5 would have 1 load, but it measures 0."
  expect desk.marker("A1") == "exact" and desk.marker("E5") == "over"

  desk.tab.click("Rule them out")
  expect desk.shown(".spotlight p")
    == "If it fell east from A1, no rubble could reach A4, which measures 1."
  expect desk.arrows(colors.ink) == ["west from E4"] and not desk.tab.is_visible("Fix it there")
  desk.tab.click("Rule them out")
  expect desk.shown(".argument") == "Only one placement is left. The 4 fell west from E4."
  expect desk.shown(".ledger dd") == "100 −92 −1 −2 −4 1"
  desk.tab.click("Fix it there")
  expect desk.rack() == ["3", "4E4←"] and desk.base("E4") == 4 and desk.tab.is_focused("Hint")
}

test "pointing at a red arrow explains it, and lays nothing" {
  desk = first_yard()
  desk.tab.click("Hint")
  (x, y) = desk.pixel("C1", south: -0.36)
  desk.tab.point_at(board(), x, y)
  expect desk.shown(".spotlight p") == "If it fell north from C1, it would run off the map."
  desk.drag("B2", "B5")
  desk.tab.click("Close the hint")
  expect desk.rack() == ["3", "4"]
}

test "Space lays a chimney, but the map's keys do nothing while a hint is open" {
  desk = first_yard()
  desk.tab_to(board())
  desk.press("down right down space down down down space")
  expect desk.message() == "The 3 lies south from B2."
  desk.press("h")
  first_page = desk.shown(".hint")
  desk.tab.focus(board())
  desk.press("up up up space")
  expect desk.shown(".hint") == first_page and desk.tab.is_disabled("Back")
  desk.press("escape")
  expect desk.rack() == ["3B2↓", "4"]
}

test "a hint that's closed, even on its last page, fixes nothing and starts again from the top" {
  desk = first_yard()
  desk.read_hint()
  desk.press("escape")
  expect desk.rack() == ["3", "4"]
  desk.press("h")
  expect desk.shown(".ledger dd") == "100 −92 8" and desk.tab.is_disabled("Back")
}

test "a fixed chimney stays put, until the hint is undone" {
  desk = first_yard()
  desk.take_hint()
  desk.click("E4")
  expect desk.message() == "A hint has fixed the 4, so it stays where it is."
  desk.drag("B1", "B5")
  desk.tab.click("The 4, fixed west from E4")
  expect desk.rack() == ["3", "4E4←"]
  desk.tab.click("Undo")
  expect desk.rack() == ["3", "4"]
}

test "a hint builds on a chimney that's right" {
  desk = first_yard()
  desk.drag("E4", "A4")
  desk.tab.click("Hint")
  expect desk.shown("h3") == "Where did the 3 fall?" and desk.base("E4") == 4
  expect desk.shown(".footing") == "The hint builds on the 4, which you have right."
}

test "a hint sets aside a chimney that's wrong, and lifts it if it's in the way" {
  desk = first_yard()
  desk.drag("E1", "E4")
  desk.read_hint()
  expect desk.shown(".footing") == "The hint sets aside the 3, which you don’t have right yet."
  expect desk.base("E1") is none
  desk.tab.click("Fix it there")
  expect desk.message() == "The 4 is fixed west from E4. That took the 3 off the map."
}

test "stepping back from the first placement goes to the last, and the square to blame is framed" {
  desk = first_yard()
  desk.tab.click("Hint")
  expect desk.framed(colors.bad, 0.475) == ["D2"]
  desk.tab.click("Previous placement")
  expect desk.shown(".spotlight small") == "Red arrow 92 of 92"
  expect desk.framed(colors.bad, 0.475).is_empty()
}

// The base of the placement that's being explained is drawn in red too. It takes two points to
// tell it from that placement's dashed outline.
fn red_bases(desk: Desk) -> List<Text> {
  desk.squares().filter(
    name => [(-0.345, 0.22), (0.22, -0.345)].all(
      ((east, south)) => desk.color(name, east: east, south: south) == colors.bad
    )
  )
}

test "each placement that a page rules out has a red arrow, and the one explained is drawn whole" {
  set_time_limit(120s)
  desk = first_yard()
  bare = desk.arrow_colors()
  desk.tab.click("Hint")
  faint = faint_arrows(desk, bare)
  expect red_bases(desk) == ["D1"]

  // The arrows on that base show once another is being explained.
  desk.tab.click("Previous placement")
  expect Set.of(faint + faint_arrows(desk, bare)).size == 92
  for _ in 0..3 { desk.tab.click("Rule them out") }
  expect red_bases(desk) == ["A1"]
  expect desk.arrows(colors.bad).filter(arrow => not arrow.ends_with("A1"))
    == ["south from B1", "north from B5", "north from E5"]
}

// The arrows on a square that are drawn in full red, right out to their points.
fn strong_arrows(desk: Desk, name: Str) -> List<grid.Heading> {
  grid.Heading.all.filter(heading => {
    (east, south) = (0.425 * F64(heading.across), 0.425 * F64(heading.down))
    desk.color(name, east: east, south: south) == colors.bad
  })
}

test "on the page about sheds and the edge, only the arrow that's being explained is strong" {
  set_time_limit(120s)
  desk = open_yard("12")
  bare = desk.arrow_colors()
  desk.tab.click("Hint")
  faint = faint_arrows(desk, bare)
  expect strong_arrows(desk, "A1") == [:east] and strong_arrows(desk, "F7").is_empty()
  (x, y) = desk.pixel("F7", south: 0.36)
  desk.tab.point_at(board(), x, y)
  expect desk.shown(".spotlight p") == "If it fell south from F7, it would run off the map."
  expect strong_arrows(desk, "F7") == [:south] and strong_arrows(desk, "A1").is_empty()
  expect Set.of(faint + faint_arrows(desk, bare)).size == 338
}

test "each faint arrow can be stepped to, and has its own reason" {
  set_time_limit(120s)
  desk = open_yard("12")
  desk.tab.resize(360, 640)
  desk.tab.click("Hint")
  desk.tab.focus("Next placement")
  var reasons = Set<Text>()
  for _ in 0..338 {
    reasons.add(desk.shown(".spotlight p"))
    desk.press("enter")
  }

  expect reasons.size == 338 and desk.shown(".spotlight small") == "Red arrow 1 of 338"
}

test "a hint draws its chimney only on the last page, and Back turns back one page" {
  desk = first_yard()
  desk.tab.click("Hint")
  for _ in 0..4 {
    expect desk.base("E4") is none
    desk.tab.click("Rule them out")
  }

  expect desk.base("E4") == 4
  desk.tab.click("Back")
  expect desk.base("E4") is none and desk.shown(".ledger dd") == "100 −92 −1 −2 −4 1"
  expect desk.shown(".spotlight small") == "Red arrow 1 of 4"
  desk.tab.click("Back")
  expect desk.shown(".ledger dd") == "100 −92 −1 −2 5"
}

test "a hint with every kind of page explains a placement on each" {
  set_time_limit(120s)
  desk = open_yard("9")
  desk.drag("H2", "B2")
  desk.tab.click("Hint")
  for count in [152, 23, 10, 31, 32] {
    expect desk.shown(".spotlight small") == "Red arrow 1 of {count}"
    desk.tab.click("Rule them out")
  }

  expect desk.shown(".spotlight p") == "If it fell east from A1, the 7 would have nowhere to fall."
  expect desk.shown(".ledger dd") == "256 −152 −23 −10 −31 −32 −7 1"
}

test "Undo closes a hint, which may have built on the chimney that it takes back" {
  desk = first_yard()
  desk.drag("E4", "A4")
  desk.tab.click("Hint")
  expect desk.tab.is_visible("Rule them out")
  desk.press("ctrl+z")
  expect not desk.tab.is_visible("Rule them out") and desk.rack() == ["3", "4"]
}

test "a hint says that it doesn't count a fall that reaches one marker by spoiling another" {
  desk = first_yard()
  desk.drag("A1", "E1")
  desk.drag("D4", "A4")
  expect desk.marker("A4") == "exact" and desk.marker("C4") == "over"
  desk.tab.click("Hint")
  for _ in 0..3 { desk.tab.click("Rule them out") }
  expect desk.shown(".spotlight p")
    == "If it fell east from A1, no rubble could reach A4, which measures 1."
  expect desk.shown(".argument")
    == "Of the 5 left, 4 would leave a marker short, wherever the rest fell without spoiling a marker."
}

test "the page about bases in rubble says what can't lie on a base" {
  desk = open_yard("12")
  desk.tab.click("Hint")
  desk.tab.click("Rule them out")
  expect desk.shown(".argument")
    == "Of the 62 left, 15 would stand on a marker that shows rubble. No rubble can lie on a base."
}

// The notes on C1 and D4, and the 4's placements that are struck out.
fn marks_of(desk: Desk) -> List<Text> {
  is_laid = desk.base("E4") == 4
  notes: List<Text> = [desk.note("C1"), desk.note("D4", in_corner: is_laid)]
  desk.press("p")
  desk.tab.click(chimney(4))
  struck = desk.arrows(colors.bad)
  desk.press("p")
  notes + struck
}

test "a move against a mark says so and keeps it, and a hint erases just the marks in its way" {
  set_time_limit(120s)
  desk = pencil_in("1")
  for name in ["D4", "D4", "C1"] { desk.click(name) }
  desk.drag("E4", "A4")
  desk.drag("A1", "E1")
  desk.press("p")
  all: List<Text> = ["no base", "no rubble", "east from A1", "west from E4"]
  desk.drag("E4", "A4")
  expect desk.message() == "The 4 lies west from E4. You had ruled that out."
    and marks_of(desk) == all
  desk.tab.click("Undo")
  desk.tab.click("Hint")
  while desk.tab.is_visible("Rule them out") {
    expect not desk.tab.has_text(css(".hint"), "You had ruled")
    desk.tab.click("Rule them out")
  }

  expect desk.shown(".ledger dd") == "100 −92 −1 −2 −4 1"
  expect desk.shown(".argument")
    == "Only one placement is left. The 4 fell west from E4. You had ruled that out."
  desk.tab.click("Fix it there")
  expect marks_of(desk) == ["no base", "none", "east from A1"]
  desk.tab.click("Undo")
  expect desk.rack() == ["3", "4"] and marks_of(desk) == all
}

test "a mark against some other placement isn't mentioned, and a hint leaves the pencil on" {
  desk = pencil_in("1")
  desk.click("C1")
  desk.read_hint()
  expect desk.shown(".argument") == "Only one placement is left. The 4 fell west from E4."
  expect not desk.tab.is_visible("Pencil on")
  desk.tab.click("Fix it there")
  expect desk.tab.is_visible("Pencil on") and desk.note("C1") == "no base"
  desk.press("p")
  desk.drag("E3", "B3")
  expect not desk.message().contains("ruled")
}

test "a yard is solved whatever its marks say" {
  desk = pencil_in("1")
  desk.click("B2")
  desk.drag("E4", "A4")
  desk.press("p")
  desk.drag("E4", "A4")
  desk.drag("B2", "B5")
  expect desk.tab.is_visible("Solved. Stand well back!")
}
