import ./samples { cell, crossing, fall_of, yard_of }
import ./works
import ./yard { Measure }

fn measure(name: Str, total: Size) -> Measure { Measure { cell: cell(name), total } }

test "a placement can fail at first sight" {
  inquiry = Inquiry(crossing(), [none, none])
  expect inquiry.flaw_in(0, fall_of(3, "C1", :north)) == some(:leaves_map)
  expect inquiry.flaw_in(0, fall_of(3, "B1", :south)) == some(:hits_shed(cell("B2")))
  expect inquiry.flaw_in(0, fall_of(3, "B2", :east)) == some(:hits_shed(cell("B2")))
  expect inquiry.flaw_in(0, fall_of(3, "E3", :west)) == some(:stands_on(measure("E3", 1)))
  expect inquiry.flaw_in(0, fall_of(3, "D5", :west)) == some(:overloads(measure("A5", 0)))
  expect inquiry.flaw_in(0, fall_of(3, "C1", :south)) is none
}

test "a known chimney's base and rubble count against a placement" {
  long = fall_of(4, "A3", :east)
  inquiry = Inquiry(crossing(), [none, long])
  expect inquiry.flaw_in(0, fall_of(3, "A1", :south)) == some(:clashes(long))
  expect inquiry.flaw_in(0, fall_of(3, "D3", :west)) == some(:clashes(long))
  expect inquiry.flaw_in(0, fall_of(3, "C4", :north)) == some(:overloads(measure("C3", 4)))
}

test "a placement fails if the other chimneys can't make up a measurement" {
  // Its rubble would cover A3, so the 4 could only reach B3 from E3, which is under rubble.
  inquiry = Inquiry(crossing(), [none, none])
  expect inquiry.flaw_in(0, fall_of(3, "A1", :south)) == some(:starves(measure("B3", 3), 0))
}

test "a placement fails if it leaves another chimney nowhere to fall" {
  corridor = yard_of(". . . . .\n. # # # #\n. # # # #\n. # # # #\n# # # # #", [3, 4])
  expect Inquiry(corridor, [none, none]).flaw_in(0, fall_of(3, "B1", :east)) == some(:crowds_out(1))
}

// Every way to lay the yard's three chimneys that breaks no rule, though markers may be left short.
fn layouts(yard: Yard) -> List<List<Fall>> {
  var found: List<List<Fall>> = [[]]
  for height in yard.heights {
    longer = found.flat_map(falls => all_falls(yard.side, height).map(fall => falls + [fall]))
    found = longer.filter(falls => could_be_part(yard, falls))
  }

  found
}

fn could_be_part(yard: Yard, falls: [Fall]) -> Bool {
  (latest, earlier) = (falls[falls.size - 1], falls[..falls.size - 1])
  yard.has_room_for(latest)
    and earlier.all(other => latest.is_clear_of(other))
    and yard.measures.all(
      it => total(falls, it.cell) <= it.total and (it.total == 0 or it.cell != latest.base)
    )
}

fn total(falls: [Fall], square: Cell) -> Int { falls.sum(fall => fall.loads_on(square)) }

// This checks the details of a flaw without `fits`, on which their proof rests.
test "what a flaw says about the other chimneys holds for every way of laying them" {
  yard = works.Works.numbered(each(2..=4)).puzzle().yard
  inquiry = Inquiry(yard, yard.empty_plan())
  for falls in layouts(yard) {
    for chimney, fall in falls {
      match inquiry.flaw_in(chimney, fall) {
        some(:starves(short, most)) => expect total(falls, short.cell) <= most < short.total
        flaw => expect flaw is none
      }
    }
  }
}
