import test_tabs
import ../page { Desk, chimney, pencil_in }
import ../picture/colors
import ../stored { save_key }

with test_tabs

// The running count on the open hint's last page.
fn final_ledger(desk: Desk) -> Text {
  desk.read_on()
  desk.shown(".ledger dd")
}

fn is_studied(desk: Desk, height: Int) -> Bool {
  desk.finding().starts_with("The {height} has")
    and desk.shown(".rack [aria-pressed=true] b") == "{height}"
}

fn lay(desk: Desk, from: Str, to: Str) {
  desk.press("p")
  desk.drag(from, to)
  desk.press("p")
}

test "Hint and H are about the studied chimney, which is still studied when the hint is closed" {
  desk = pencil_in("11")
  desk.tab.click(chimney(6))
  desk.tab.click("Hint")
  expect desk.shown(".hint h3") == "Where did the 6 fall?"
  expect final_ledger(desk) == "400 −332 −21 −30 −15 −1 1"
  expect desk.shown(".argument") == "Only one placement is left. The 6 fell south from G1."
  desk.tab.click("Close the hint")
  expect desk.rack().size == 6
    and desk.tab.is_visible("0 of 6 chimneys laid")
    and is_studied(desk, 6)
  desk.tab.click(chimney(7))
  desk.press("h")
  expect final_ledger(desk) == "400 −356 −9 −26 −7 −1 1"
  expect desk.shown(".argument") == "Only one placement is left. The 7 fell west from I3."
}

test "with nothing studied, or the pencil turned off, the hint is the usual one" {
  desk = pencil_in("11")
  if each(false, true) {
    desk.tab.click(chimney(6))
    desk.tab.click("Pencil")
  }

  desk.read_hint()
  expect desk.shown(".argument") == "Only one placement is left. The 8 fell north from C9."
}

test "with a marker studied, the hint is the usual one" {
  desk = pencil_in("12")
  desk.click("A3")
  expect desk.message().starts_with("Studying A3.")
  desk.read_hint()
  expect desk.shown(".argument") == "Only one placement is left. The 7 fell west from H3."
  expect desk.shown(".detour") == ""
}

test "a study that began with a strike counts, and one Undo takes back the fix and what it erased" {
  set_time_limit(120s)
  desk = pencil_in("1")
  desk.drag("B2", "B5")
  desk.tab.click("Hint")
  expect final_ledger(desk) == "100 −80 −5 −3 −11 1"
  expect desk.shown(".argument")
    == "Only one placement is left. The 3 fell south from B2. You had ruled that out."
  desk.tab.click("Fix it there")
  expect desk.rack()[0].ends_with("3B2↓") and desk.finding() == "The 3 has 12 open placements."
  desk.tab.click("Undo")
  expect desk.tab.is_visible("0 of 2 chimneys laid")
    and desk.arrows(colors.bad) == ["south from B2"]
}

test "a hint moves a studied chimney that's wrong, and the next one is about another" {
  desk = pencil_in("1")
  lay(desk, "A1", "D1")
  desk.tab.click(chimney(3))
  desk.tab.click("Hint")
  expect desk.shown(".hint h3") == "Where did the 3 fall?"
    and final_ledger(desk) == "100 −80 −5 −3 −11 1"
  expect desk.shown(".footing") == "The hint sets aside the 3, which you don’t have right yet."
  desk.tab.click("Fix it there")
  expect desk.base("B2") == 3 and desk.base("A1") is none and is_studied(desk, 3)
  expect desk.message() == "The 3 is fixed south from B2."
  desk.read_hint()
  expect desk.shown(".hint h3") == "Where did the 4 fall?"
  desk.tab.click("Fix it there")
  expect desk.tab.is_visible("Solved. Stand well back!")
}

test "a hint builds on a studied chimney that's right" {
  desk = pencil_in("1")
  lay(desk, "E4", "A4")
  desk.tab.click(chimney(4))
  desk.tab.click("Hint")
  expect desk.shown(".hint h3") == "Where did the 3 fall?"
  expect desk.shown(".footing") == "The hint builds on the 4, which you have right."
  expect desk.shown(".detour") == ""
  expect final_ledger(desk) == "100 −80 −5 −6 −3 −5 1"
}

test "a hint about the studied chimney builds on those that are right" {
  desk = pencil_in("12")
  lay(desk, "H3", "A3")
  lay(desk, "G9", "G1")
  desk.tab.click("Hint")
  expect desk.shown(".hint h3") == "Where did the 9 fall?"
  desk.tab.click("Close the hint")
  desk.tab.click(chimney(6))
  desk.tab.click("Hint")
  expect desk.shown(".footing") == "The hint builds on the 7 and the 8, which you have right."
  expect final_ledger(desk) == "400 −316 −16 −22 −34 −4 −7 1"
  expect desk.shown(".argument") == "Only one placement is left. The 6 fell north from F10."
}

test "a hint that can't pin the studied chimney down yet says so on each page, and a later one can" {
  desk = pencil_in("3")
  desk.tab.click(chimney(3))
  desk.tab.click("Hint")
  why =
    "A hint can’t pin the 3 down until you have more chimneys right, so this one is about the 5."
  expect desk.shown(".hint h3") == "Where did the 5 fall?"
  while desk.tab.is_visible("Rule them out") {
    expect desk.shown(".detour") == why
    desk.tab.click("Rule them out")
  }

  expect desk.shown(".detour") == why
  desk.tab.click("Fix it there")
  expect is_studied(desk, 3)
  desk.tab.click("Hint")
  expect desk.shown(".hint h3") == "Where did the 3 fall?" and desk.shown(".detour") == ""
}

test "a studied chimney that's laid in a wrong place may not be pinned down either" {
  desk = pencil_in("11")
  lay(desk, "A2", "F2")
  desk.tab.click(chimney(5))
  desk.tab.click("Hint")
  expect desk.shown(".detour")
    == "A hint can’t pin the 5 down until you have more chimneys right, so this one is about the 8."
  expect desk.shown(".footing") == "The hint sets aside the 5, which you don’t have right yet."
}

test "Escape closes a hint and ends the study too" {
  desk = pencil_in("1")
  desk.tab.click(chimney(3))
  desk.press("h escape")
  expect desk.tab.is_visible("Pencil on") and desk.finding() == ""
}

// The 4 is laid in a wrong place, and a strike and a note are against the 3's true one.
test "opening, reading and closing a hint changes neither the plan nor the marks" {
  desk = pencil_in("1")
  desk.drag("B2", "B5")
  lay(desk, "A1", "E1")
  desk.click("B2")
  desk.tab.click(chimney(each(3, 4)))
  (screen, saved) = (desk.tab.screen(), desk.tab.stored(:local, save_key))
  desk.read_hint()
  desk.tab.click("Back")
  desk.tab.click("Rule them out")
  desk.tab.click("Close the hint")
  expect desk.tab.screen() == screen and desk.tab.stored(:local, save_key) == saved
  desk.tab.click("Undo")
  expect desk.note("B2") == "none" and desk.base("A1") == 4
}

test "P closes a hint, and turns the pencil off or on" {
  desk = pencil_in("1")
  desk.tab.click(chimney(4))
  desk.tab.click("Hint")
  expect desk.shown(".hint h3") == "Where did the 4 fall?"
  desk.press("p")
  expect desk.shown(".hint") == "" and desk.counts() == "" and not desk.tab.is_visible("Pencil on")
  expect desk.message() == "Drag from where a chimney stood to where its tip landed."
  desk.press("h")
  expect desk.shown(".hint h3") == "Where did the 4 fall?"
  desk.press("p")
  expect desk.shown(".hint") == "" and desk.counts() == "12 5" and desk.tab.is_visible("Pencil on")
  expect desk.finding() == "" and desk.shown(".rack [aria-pressed=true]") == ""
}
