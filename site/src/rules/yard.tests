import ./samples { cell, crossing, crossing_answer, fall_of, yard_of }

test "a map is read into sheds and measurements" {
  expect crossing().sheds == [cell("E1"), cell("B2"), cell("D4")]
  expect crossing().measures.map(it => "{it.cell.name()}={it.total}").join(" ")
    == "C2=3 B3=3 C3=4 E3=1 A5=0"
}

test "a map that's empty, ragged or has a strange mark isn't read" {
  expect read_map(each("", ". .\n.", ". x\n. .", ". -1\n. ."), [3]) is none
}

test "loads add up where falls cross" {
  plan: Plan = crossing_answer().map(fall => some(fall))
  expect rubble_on(plan, cell("C3")) == 4
  expect rubble_on([none, plan[1]], cell("C3")) == 2
  expect crossing().is_explained_by(crossing_answer())
}

test "an answer has to keep every rule" {
  open = yard_of(". . . . .\n. . . . .\n. . . . .\n. . . . .\n. . . . #", [3, 4])
  long = fall_of(4, "A3", :east)
  expect open.is_explained_by([fall_of(3, "C1", :south), long])
  expect not open.is_explained_by([fall_of(3, "C1", :south)])
  expect not open.is_explained_by([fall_of(4, "C1", :south), long])
  expect not open.is_explained_by([fall_of(3, "C1", :north), long])
  expect not open.is_explained_by([fall_of(3, "E2", :south), long])
  expect not open.is_explained_by([fall_of(3, "A1", :south), long])
  expect not crossing().is_explained_by([fall_of(3, "C2", :south), long])
}
