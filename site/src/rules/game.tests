import ./samples { cell, crossing_answer, crossing_puzzle, fall_of }
import ./works

fn standings(game: Game) -> List<Standing> {
  game.puzzle.yard.measures.map(it => game.standing(it))
}

test "the game is solved once every chimney is right, and not before" {
  var game = Game(crossing_puzzle())
  expect standings(game) == [:short, :short, :short, :short, :exact]
  game.place(crossing_answer()[1])
  expect standings(game) == [:short, :exact, :short, :exact, :exact] and not game.is_solved()
  game.place(crossing_answer()[0])
  expect standings(game).all(it => it == :exact) and game.is_solved()
  game.lift(0)
  expect game.falls() == [crossing_answer()[1]] and not game.is_solved()
}

test "a fall that breaks a rule is refused" {
  var game = Game(crossing_puzzle())
  long = fall_of(4, "A3", :east)
  game.place(long)
  expect game.place(fall_of(5, "A1", :east)) fails Refusal.unlisted
  expect game.place(fall_of(3, "C1", :north)) fails Refusal.leaves_map
  expect game.refusal(fall_of(3, "B1", :east)) == some(:hits_shed(cell("E1")))
  expect game.refusal(fall_of(3, "A1", :south)) == some(:clashes(long))
  expect game.refusal(fall_of(3, "E3", :west)) == some(:clashes(long))
  expect game.falls() == [long]
}

test "a fall that only spoils a measurement is allowed, so that the player can see why it's wrong" {
  var game = Game(crossing_puzzle())
  game.place(fall_of(3, "D5", :west))
  expect standings(game).last() == some(:over)
}

test "placing a chimney again moves it, even across its own old base" {
  var game = Game(crossing_puzzle())
  game.place(fall_of(4, "A3", :east))
  game.place(fall_of(4, "E3", :west))
  expect game.falls() == [fall_of(4, "E3", :west)]
}

test "a chimney that's placed on another's base replaces it" {
  var game = Game(crossing_puzzle())
  game.place(fall_of(4, "A3", :east))
  game.place(fall_of(3, "A3", :east))
  expect game.plan == [some(fall_of(3, "A3", :east)), none]
  expect game.chimney_on(cell("A3")) == 0 and game.chimney_on(cell("B3")) is none
}

fn read_hint(game: Game) -> Lesson {
  var lesson = game.hint() else panic("there's no hint")
  while not lesson.is_concluded() { lesson.go_on() }
  lesson
}

test "a hint fixes nothing until it has been shown to its end" {
  var game = Game(crossing_puzzle())
  var lesson = game.hint() else panic("there's no hint")
  while not lesson.is_concluded() {
    expect not game.fix(lesson) and game.falls().is_empty()
    lesson.go_on()
  }

  expect game.fix(lesson) and game.falls() == [lesson.deduction.fall]
}

test "a fixed chimney can't be lifted, moved or replaced" {
  var game = Game(crossing_puzzle())
  long = crossing_answer()[1]
  expect game.fix(read_hint(game)) and game.is_fixed == [false, true]
  expect game.lift(1) fails Refusal.fixed
  expect game.place(fall_of(4, "E3", :west)) fails Refusal.fixed
  expect game.refusal(fall_of(3, "A3", :east)) == some(:clashes(long))
}

test "a hint lifts a wrong chimney that's in its way" {
  var game = Game(crossing_puzzle())
  game.place(fall_of(3, "A1", :south))
  expect game.fix(read_hint(game)) and game.falls() == [crossing_answer()[1]]
}

test "a hint leaves a wrong chimney that isn't in its way, even one that it crosses" {
  var game = Game(crossing_puzzle())
  wrong = each(fall_of(3, "D5", :west), fall_of(3, "C4", :north))
  game.place(wrong)
  expect game.fix(read_hint(game)) and game.falls() == [wrong, crossing_answer()[1]]
}

test "a hint about another yard fixes nothing" {
  var game = Game(crossing_puzzle())
  expect not game.fix(read_hint(Game(works.Works.numbered(1).puzzle())))
  expect game.falls().is_empty()
}

test "hints finish the game from any plan" (moves: List<(u8, u8)>) {
  var game = Game(crossing_puzzle())
  for (chimney, choice) in moves {
    roomy = fall.all_falls(5, 3 + Int(chimney) % 2).filter(it => game.refusal(it) is none)
    if not roomy.is_empty() { game.place(roomy[choice % roomy.size]) }
  }

  for _ in 0..2 {
    if not game.is_solved() { expect game.fix(read_hint(game)) }
  }

  expect game.is_solved() and game.hint() is none
}

// The height that a hint is about, for each chimney that might be studied.
fn answers_to_study(game: Game) -> List<Int> {
  game.puzzle.yard.heights.map(
    height => Int(game.hint(studied: height)?.deduction.fall.height else panic("there's no hint"))
  )
}

test "a hint is about the studied chimney, unless that's right or can't be pinned down yet" {
  var game = Game(works.Works.numbered(11).puzzle())
  expect answers_to_study(game) == [8, 8, 8, 6, 7, 8]
  game.place(fall_of(6, "G1", :south))
  expect game.hint(studied: 6) == game.hint() and game.hint(studied: 9) == game.hint()
}

test "studying one chimney and taking every hint solves a yard, and fixes that one when it can" {
  set_time_limit(120s)
  puzzle = works.Works.numbered(each(1..=12)).puzzle()
  for chimney, height in puzzle.yard.heights {
    var game = Game(puzzle)
    for _ in puzzle.answer {
      inquiry = Inquiry(puzzle.yard, game.plan)
      is_pinned = game.plan[chimney] is none
        and inquiry.options[chimney].count(it => inquiry.flaw_in(chimney, it) is none) == 1
      var lesson = game.hint(studied: height) else panic("there's no hint")
      expect if is_pinned { lesson.deduction.chimney == chimney } else { game.hint() == lesson }
      while not lesson.is_concluded() { lesson.go_on() }
      expect game.fix(lesson)
    }

    expect game.is_solved() and game.hint(studied: height) is none
  }
}

test "a saved game comes back, without whatever breaks a rule or is fixed in the wrong place" {
  (long, wrong) = (crossing_answer()[1], fall_of(3, "D5", :west))
  game = Game.resume(crossing_puzzle(), [long, wrong, fall_of(3, "B1", :south)], [long, wrong])
  expect game.falls() == [wrong, long] and game.fixed_falls() == [long]
}

test "a save that calls every placement fixed doesn't get the answer picked out for it" {
  guesses = fall.all_falls(5, 3) + fall.all_falls(5, 4)
  expect Game.resume(crossing_puzzle(), [], guesses).falls().is_empty()
}

// The claim would still let the true falls be picked from among many that a save lays.
test "a save lays just what the same moves would, whatever it calls fixed" (moves: List<u8>) {
  guesses = (fall.all_falls(5, 3) + fall.all_falls(5, 4)).filter(it => it.is_within(5))
  falls = moves.map(move => guesses[move % guesses.size])
  var played = Game(crossing_puzzle())
  for guess in falls {
    played.place(guess) catch Refusal(_) { continue }
  }

  expect Game.resume(crossing_puzzle(), falls, guesses).plan == played.plan
}
