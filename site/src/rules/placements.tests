import ./game { Game }
import ./marks { Note }
import ./samples { cell, fall_of }
import ./words
import ./works { LevelNumber, Works }

fn laid_in(number: LevelNumber, falls: [Fall]) -> Game {
  var game = Game(Works.numbered(number).puzzle())
  for fall in falls { game.place(fall) }
  game
}

fn counts(game: Game, marks: [Mark]) -> List<Int> {
  yard = game.puzzle.yard
  yard.heights.map(height => open_for(yard, game.plan, marks, height).size)
}

fn heights_reaching(game: Game, marks: [Mark], name: Str) -> List<Height> {
  reaching(game.puzzle.yard, game.plan, marks, cell(name)).map(fall => fall.height)
}

test "on an empty map, the open placements are those with nothing plainly wrong" {
  first = laid_in(1, [])
  expect counts(first, []) == [12, 5] and counts(laid_in(12, []), []) == [94, 64, 44, 33, 21, 15, 8]
  expect open_for(first.puzzle.yard, first.plan, [], 4).map(words.course)
    == ["east from A1", "south from B1", "west from E4", "north from B5", "north from E5"]
}

test "each note rules out its own kind of placement" {
  expect Note.all.map(note => counts(laid_in(1, []), [:note(cell("B2"), note)]))
    == [[11, 5], [10, 3], [9, 3]]
}

test "a laid chimney narrows the others' placements, but not its own" {
  game = laid_in(12, [fall_of(9, "A8", :east)])
  expect counts(game, []) == [73, 45, 31, 22, 11, 8, 8]
  expect heights_reaching(laid_in(12, []), [], "A3") == [7, 8, 9]
  expect heights_reaching(game, [], "A3") == [7, 8]
  expect heights_reaching(game, [:note(cell("I3"), :no_base)], "A3") == [7]
  expect heights_reaching(laid_in(12, [fall_of(7, "G2", :south)]), [], "G1").is_empty()
}

// The squares of a fall from its base to its tip, each with its loads. They may be off the map.
fn walk(fall: Fall) -> List<((Int, Int), Int)> {
  loads: List<Int> = [0, 3] + List.filled(fall.height - 2, 2) + [1]
  List.filled_by(loads.size, step => {
    column = fall.base.column + step * fall.heading.across
    ((column, fall.base.row + step * fall.heading.down), loads[step])
  })
}

fn spot(square: Cell) -> (Int, Int) { (square.column, square.row) }

// A slow model, which goes along the fall a square at a time, as someone would on paper.
fn is_possible_on_paper(game: Game, fall: Fall) -> Bool {
  yard = game.puzzle.yard
  others = game.falls().filter(other => other.height != fall.height).flat_map(walk)
  for (square, loads) in walk(fall) {
    if not (0 <= square.0 < yard.side and 0 <= square.1 < yard.side) { return false }
    if yard.sheds.map(spot).has(square) { return false }
    here = others.filter(it => it.0 == square).map(it => it.1)
    if here.has(0) or (loads == 0 and not here.is_empty()) { return false }
    measure = yard.measures.first_where(it => spot(it.cell) == square) else continue
    is_spoiled = if loads == 0 { measure.total > 0 } else { loads + here.sum() > measure.total }
    if is_spoiled { return false }
  }

  true
}

fn is_marked_on_paper(marks: [Mark], fall: Fall) -> Bool {
  marks.any(mark => match mark {
    :strike(struck) => struck == fall
    :note(square, note) => walk(fall).any(((at, loads)) => {
      at == spot(square)
        and [if loads == 0 { Note.no_base } else { Note.no_rubble }, Note.empty].has(note)
    })
  })
}

type Picks = List<u16> where it.size <= 6

test "the placements match a slow model, whatever is laid and marked" (
  laid: Picks,
  struck: Picks,
  noted: Picks,
) {
  set_time_limit(120s)
  var game = laid_in(5, [])
  yard = copy game.puzzle.yard
  (falls, cells) =
    (yard.heights.flat_map(height => all_falls(yard.side, height)), grid.all_cells(yard.side))
  roomy = falls.filter(fall => yard.has_room_for(fall))
  for pick in laid {
    game.place(roomy[pick % roomy.size]) catch _ { continue }
  }

  marks = struck.map(pick => Mark.strike(roomy[pick % roomy.size]))
    + noted.map(pick => Mark.note(cells[pick % cells.size], Note.all[pick % 3]))
  possible = falls.filter(fall => is_possible_on_paper(game, fall))
  open = possible.filter(fall => not is_marked_on_paper(marks, fall))
  expect yard.heights.flat_map(height => open_for(yard, game.plan, marks, height)) == open
  expect yard.heights.flat_map(height => struck_for(yard, game.plan, marks, height))
    == possible.filter(fall => marks.has(:strike(fall)))

  unlaid = open.filter(fall => game.falls().all(other => other.height != fall.height))
  for measure in yard.measures {
    expect reaching(yard, game.plan, marks, measure.cell)
      == unlaid.filter(fall => walk(fall)[1..].any(it => it.0 == spot(measure.cell)))
  }
}
