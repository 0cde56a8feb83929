import ./fall { all_falls }
import ./samples { crossing, crossing_answer, fall_of }
import ./works

test "each reason names the right squares and counts" {
  known = [none, some(crossing_answer()[1])]
  found = deduction.next_deduction(crossing(), known) else panic("nothing was deduced")
  reasons = found.failures.map(failure => explain(found, failure))
  expect reasons.has("If it fell south from A1, it would touch the 4’s base at A3.")
  expect reasons.has("If it fell west from D3, it would touch the 4’s base at A3.")
  expect reasons.has("If it fell north from C4, C3 would have 5 loads, but it measures 4.")
  expect reasons.has("If it fell east from A1, no rubble could reach C2, which measures 3.")
  expect reasons.has(
    "If it fell north from C5, C2 could get at most 1 load in all, but it measures 3."
  )
}

// The ninth yard's second hint has a page of every kind. It's about the 3, and builds on the 6.
fn fullest_lesson() -> Lesson {
  puzzle = works.Works.numbered(9).puzzle()
  known = puzzle.answer.map(fall => if fall.height == 6 { some(fall) } else { none })
  Lesson(deduction.next_deduction(puzzle.yard, known) else panic("nothing was deduced"))
}

test "each page's heading and argument fit the placements that it rules out" {
  var lesson = fullest_lesson(), pages = List<Text>()
  while lesson.topic() is some(topic) {
    pages.push("{heading_for(topic)}. {argument(lesson)}")
    lesson.go_on()
  }

  expect pages == [
    "Off the map or on a shed. It could stand on any square and fall four ways. Of those 256 placements, 152 would run off the map or hit a shed.",
    "Standing in rubble. Of the 104 left, 23 would stand on a marker that shows rubble. No rubble can lie on a base.",
    "A base gets hit. Of the 81 left, 10 would hit another chimney’s base, or stand where one fell.",
    "Too much on a marker. Of the 71 left, 31 would put more rubble on a marker than was measured.",
    "Too little on a marker. Of the 40 left, 32 would leave a marker short, wherever the rest fell without spoiling a marker.",
    "No room for another. Of the 8 left, 7 would leave another chimney nowhere to fall without spoiling a marker.",
  ]
  expect argument(lesson) == "Only one placement is left. The 3 fell north from F8."
}

// Gives the reason that the 3 can't have fallen this way, and the square that's framed in red.
fn against(base: Str, heading: grid.Heading) -> (Text, Text) {
  found = fullest_lesson().deduction
  failure = found.failures.first_where(it => it.fall == fall_of(3, base, heading))
    else panic("that's where it fell")
  (reason_for(found, failure), culprit(failure)?.name() else "")
}

test against {
  "A1", :north => ("it would run off the map", "")
  "B1", :east  => ("it would touch the shed at E1", "E1")
  "D2", :south => ("its base would be under 5 loads of rubble", "D2")
  "H4", :north => ("it would touch the 6’s base at H2", "H2")
  "E2", :south => ("the 6 would fall on its base", "E2")
  "A2", :east  => ("B2 would have 4 loads, but it measures 1", "B2")
  "A5", :south => ("the 7 would have nowhere to fall", "")
}

test "a hint tells the chimneys that it builds on from those that it sets aside" {
  var game = Game(works.Works.numbered(9).puzzle())
  game.place(fall_of(6, "H2", :west))
  game.place(fall_of(7, "A8", :north))
  game.place(fall_of(4, "C6", :east))
  game.place(fall_of(3, "H3", :south))
  expect footing((game.hint() else panic("there's no hint")).deduction, game)
    == "The hint builds on the 4, the 6 and the 7, which you have right. The hint sets aside the 3, which you don’t have right yet."
}

// Whether the page would show a marker in red under this fall, or a measured square under its base.
fn spoils_a_marker(game: Game, fall: Fall) -> Bool {
  var after = copy game
  after.place(fall) catch _ { panic("that's not an allowed move") }
  game.puzzle.yard.measures.any(it => {
    (fall.touches(it.cell) and after.standing(it) == :over)
      or (it.cell == fall.base and it.total > 0)
  })
}

// The moves that a player could add to the plan, less any that the page says it doesn't count.
fn counted_moves(game: Game, chimney: Int, page: Str) -> List<Fall> {
  if game.plan[chimney] is some(laid) { return [laid] }
  yard = game.puzzle.yard
  all_falls(yard.side, yard.heights[chimney])
    .filter(fall => game.refusal(fall) is none and game.chimney_on(fall.base) is none)
    .filter(
      fall => not (page.contains("without spoiling a marker") and spoils_a_marker(game, fall))
    )
}

fn expect_unbeatable(game: Game, failure: Failure, page: Str) {
  if failure.flaw is not :crowds_out(_) | :starves(_, _) { return }
  var tried = copy game
  tried.place(failure.fall)
  if failure.flaw is :crowds_out(chimney) { expect counted_moves(tried, chimney, page).is_empty() }
  if failure.flaw is :starves(measure, most) {
    heaviest = List.filled_by(tried.plan.size, chimney => {
      counted_moves(tried, chimney, page).map(it => Int(it.loads_on(measure.cell))).max() else 0
    })

    expect heaviest.sum() == most
  }
}

// This goes by the game's own moves and markers, and not by the solver's idea of an option.
test "a player who tries out a hint's reason can't do what it says can't be done" {
  var game = Game(works.Works.numbered(each(1..=12)).puzzle())
  while game.hint() is some(hint) {
    var lesson = hint
    while not lesson.is_concluded() {
      for failure in lesson.failing() { expect_unbeatable(game, failure, argument(lesson)) }
      lesson.go_on()
    }

    expect game.fix(lesson)
  }
}
