import ./fall { all_falls }

type Step = lay(chimney: u8, choice: u16) | lift(chimney: u8) | take_hint | start_over
type Steps = List<Step> where it.size <= 12

fn take_step(edit game: Game, step: Step) {
  yard = copy game.puzzle.yard
  match step {
    :lay(chimney, choice) => {
      height = yard.heights[Int(chimney) % yard.heights.size]
      allowed = all_falls(yard.side, height).filter(fall => game.refusal(fall) is none)
      if not allowed.is_empty() { game.place(allowed[Int(choice) % allowed.size]) }
    }
    :lift(chimney) => game.lift(Int(chimney) % yard.heights.size) catch :fixed { return }
    :take_hint => {
      var lesson = game.hint() else return
      while not lesson.is_concluded() { lesson.go_on() }
      expect game.fix(lesson)
    }
    :start_over => game = Game(game.puzzle)
  }
}

// The proofs stop at the Notebook, so this takes it on through the text that the browser keeps.
test "a game comes back from its saved text after any moves, beside another yard's" (steps: Steps) {
  (works, other) = (Works.numbered(2), Works.numbered(3))
  var game = Game(works.puzzle()), other_game = Game(other.puzzle())
  var notebook = Notebook {}, was_solved = false
  take_step(edit other_game, :take_hint)
  notebook.save(other, other_game)
  for step in steps {
    take_step(edit game, step)
    was_solved = was_solved or game.is_solved()
    notebook.save(works, game)
    notebook = json.decode<Notebook>(json.encode(notebook))
    expect notebook.load(works, game.puzzle) == game and notebook.was_solved(works) == was_solved
  }

  expect notebook.load(other, other_game.puzzle) == other_game and not notebook.was_solved(other)
}

// Three yards, of which the first is solved.
fn three_yards() -> Notebook {
  var notebook = Notebook {}
  for works in [Works.numbered(1), :fresh(:small, 3), :numbered(2)] {
    var game = Game(works.puzzle())
    for _ in 0..2 { take_step(edit game, :take_hint) }
    notebook.save(works, game)
  }

  notebook
}

// Reads the save with this text in place of one record, which must leave the others as they were.
fn read_with(notebook: Notebook, code: Str, text: Str) -> Notebook {
  save = json.encode(notebook).replace(json.encode(notebook.records[code]), text)
  found = from_text(save) else panic("none of it was read: {save}")
  expect found.records.keys() == notebook.records.keys()
  expect notebook.records.all((other, record) => other == code or found.records[other] == record)
  found
}

test "a slip at any place in a record leaves the other records as they were" {
  (notebook, code) = (three_yards(), each("1", "small-3", "2"))
  slip = each("", "x", "é", "10", `"`, `\`, `{`, `}`, `[`, `]`, ",", ":", "\n")
  record = json.encode(notebook.records[code])
  for at in 0..record.size {
    _ = read_with(notebook, code, "{record[..at]}{slip}{record[at + 1..]}")
  }
}

test "any text in place of a record leaves the others as they were" (text: Text) {
  _ = read_with(three_yards(), "small-3", text)
}

test "a record that can't be read is empty, unticked and known to be lost" {
  text = each(
    "7",
    "null",
    "",
    `{"was_solved": true, "was_solved": true}`,
    `{"was_solved": true, "falls": "\ud800"}`,
    `{"was_solved": true, "falls": 1e999}`,
    `{"falls": {"2": {"was_solved": true}}}`,
    `{"falls": {"1": {}, "2": 7`,
    "[".repeat(20_000) + "]".repeat(20_000),
  )
  expect read_with(three_yards(), "small-3", text).records["small-3"] == Record { is_lost: true }
}

test "a save that's cut short keeps the records before the cut" {
  notebook = three_yards()
  save = json.encode(notebook)
  for size in 0..save.size {
    whole = notebook.records.filter((_, record) => save[..size].contains(json.encode(record)))
    found = from_text(save[..size])?.records.filter((_, record) => not record.is_lost)
    expect found == if whole.is_empty() { none } else { some(whole) }
  }
}

test "a text with no records in it isn't a save" {
  expect from_text(each("[oops", "7", "[]", `{"records": 7}`)) is none
}
