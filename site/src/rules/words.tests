import ./samples { cell, crossing_answer, crossing_puzzle, fall_of }

test refused {
  1, :unlisted                         => "No chimney here is 1 square tall."
  5, :leaves_map                       => "The 5 would run off the map."
  5, :hits_shed(cell("D2"))            => "The 5 would hit the shed at D2."
  5, :clashes(fall_of(7, "A1", :east)) => "The 5 and the 7 can’t lie like that: no fall touches a base."
  5, :fixed                            => "A hint has fixed the 5, so it stays where it is."
}

test progress {
  1, 6, 0 => "1 of 6 chimneys laid"
  1, 6, 1 => "1 of 6 chimneys laid, 1 pencil mark"
  0, 6, 2 => "0 of 6 chimneys laid, 2 pencil marks"
}

// What's read out on a square of the sample yard, once it's solved.
fn read_out(name: Str) -> Text {
  square(Draft(Game.resume(crossing_puzzle(), crossing_answer(), [])), cell(name))
}

test read_out {
  "C1" => "C1: base of the 3, which fell south"
  "A3" => "A3: base of the 4, which fell east"
  "C3" => "C3: measured 4, 4 loads laid"
  "C4" => "C4: 1 load laid"
  "D4" => "D4: shed"
}

test "a hint says that it took a chimney off the map only if that was another one" {
  long = crossing_answer()[1]
  before = Game.resume(crossing_puzzle(), [fall_of(3, "D5", :west), fall_of(4, "E3", :west)], [])
  after = Game.resume(crossing_puzzle(), before.falls(), [long])
  expect before.falls().size == 2 and fixed(long, before, after) == "The 4 is fixed east from A3."
}
