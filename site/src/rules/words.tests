import ./samples { cell, crossing_answer, crossing_puzzle, fall_of }

test refused {
  1, :unlisted                         => "No chimney here is 1 square tall."
  5, :leaves_map                       => "The 5 would run off the map."
  5, :hits_shed(cell("D2"))            => "The 5 would hit the shed at D2."
  5, :clashes(fall_of(7, "A1", :east)) => "The 5 and the 7 can’t lie like that: no fall touches a base."
  5, :fixed                            => "A hint has fixed the 5, so it stays where it is."
}

// Why a placement can't be struck in the sample yard, with the 4 in its true place.
fn objection_to(fall: Fall) -> Text {
  draft = Draft(Game.resume(crossing_puzzle(), [crossing_answer()[1]], []))
  impossible(fall, draft.objection(fall) else panic("it's possible")).cut(':').1 else ""
}

test objection_to {
  fall_of(3, "C1", :north) => " it would run off the map."
  fall_of(3, "B1", :east)  => " it would hit the shed at E1."
  fall_of(3, "C2", :south) => " it would stand on the rubble at C2."
  fall_of(3, "A1", :south) => " it would touch the 4’s base."
  fall_of(3, "D5", :west)  => " A5 would have too much rubble."
}

test "a placement whose base is under another fall says so" {
  expect impossible(fall_of(3, "B4", :north), :clashes(fall_of(4, "E4", :west)))
    == "The 3 north from B4 is already impossible: it would stand where the 4 lies."
}

test progress {
  1, 6, 0 => "1 of 6 chimneys laid"
  1, 6, 1 => "1 of 6 chimneys laid, 1 pencil mark"
  0, 6, 2 => "0 of 6 chimneys laid, 2 pencil marks"
}

// What's read out on a square of the sample yard, once it's solved.
fn read_out(name: Str) -> Text {
  square(Draft(Game.resume(crossing_puzzle(), crossing_answer(), [])), cell(name))
}

test read_out {
  "C1" => "C1: base of the 3, which fell south"
  "A3" => "A3: base of the 4, which fell east"
  "C3" => "C3: measured 4, 4 loads laid"
  "C4" => "C4: 1 load laid"
  "D4" => "D4: shed"
}

test "a hint says that it took a chimney off the map only if that was another one" {
  long = crossing_answer()[1]
  before = Game.resume(crossing_puzzle(), [fall_of(3, "D5", :west), fall_of(4, "E3", :west)], [])
  after = Game.resume(crossing_puzzle(), before.falls(), [long])
  expect before.falls().size == 2 and fixed(long, before, after) == "The 4 is fixed east from A3."
}
