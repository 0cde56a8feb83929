import ./samples { cell, crossing, fall_of, yard_of }
import ./yard { Measure }

fn measure(name: Str, total: Size) -> Measure { Measure { cell: cell(name), total } }

test "a placement can fail at first sight" {
  inquiry = Inquiry(crossing(), [none, none])
  expect inquiry.flaw_in(0, fall_of(3, "C1", :north)) == some(:leaves_map)
  expect inquiry.flaw_in(0, fall_of(3, "B1", :south)) == some(:hits_shed(cell("B2")))
  expect inquiry.flaw_in(0, fall_of(3, "B2", :east)) == some(:hits_shed(cell("B2")))
  expect inquiry.flaw_in(0, fall_of(3, "D5", :west)) == some(:overloads(measure("A5", 0)))
  expect inquiry.flaw_in(0, fall_of(3, "C1", :south)) is none
}

test "a known chimney's base and rubble count against a placement" {
  long = fall_of(4, "A3", :east)
  inquiry = Inquiry(crossing(), [none, long])
  expect inquiry.flaw_in(0, fall_of(3, "A1", :south)) == some(:clashes(long))
  expect inquiry.flaw_in(0, fall_of(3, "E3", :west)) == some(:clashes(long))
  expect inquiry.flaw_in(0, fall_of(3, "C4", :north)) == some(:overloads(measure("C3", 4)))
}

test "a placement fails if the other chimneys can't make up a measurement" {
  // Its rubble would cover A3, so the 4 could only reach B3 with its shaft, by falling from E3.
  inquiry = Inquiry(crossing(), [none, none])
  expect inquiry.flaw_in(0, fall_of(3, "A1", :south)) == some(:starves(measure("B3", 3), 2))
}

test "a placement fails if it leaves another chimney nowhere to fall" {
  corridor = yard_of(". . . . .\n. # # # #\n. # # # #\n. # # # #\n# # # # #", [3, 4])
  expect Inquiry(corridor, [none, none]).flaw_in(0, fall_of(3, "B1", :east)) == some(:crowds_out(1))
}
