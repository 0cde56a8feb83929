import ./fall { all_falls }
import ./grid
import ./samples { cell, fall_of }

type Step =
  | lay(chimney: u8, choice: u16)
  | lift(chimney: u8)
  | strike(chimney: u8, choice: u16)
  | note(square: u8)
  | take_hint
  | start_over

type Steps = List<Step> where it.size <= 12

fn take_step(edit draft: Draft, step: Step) {
  game = copy draft.game
  yard = game.puzzle.yard
  match step {
    :lay(chimney, choice) => {
      height = yard.heights[Int(chimney) % yard.heights.size]
      allowed = all_falls(yard.side, height).filter(fall => game.refusal(fall) is none)
      if not allowed.is_empty() { draft.place(allowed[Int(choice) % allowed.size]) }
    }
    :lift(chimney) => draft.lift(Int(chimney) % yard.heights.size) catch :fixed { return }
    :strike(chimney, choice) => {
      height = yard.heights[Int(chimney) % yard.heights.size]
      allowed = all_falls(yard.side, height).filter(fall => draft.objection(fall) is none)
      if not allowed.is_empty() {
        expect draft.toggle_strike(allowed[Int(choice) % allowed.size])
      }
    }
    :note(square) => _ = draft.turn_note(grid.all_cells(yard.side)[Int(square) % 8])
    :take_hint => {
      var lesson = game.hint() else return
      while not lesson.is_concluded() { lesson.go_on() }
      expect draft.fix(lesson)
    }
    :start_over => draft = Draft(Game(game.puzzle))
  }
}

// The proofs stop at the Notebook, so this takes it on through the text that the browser keeps.
test "a game comes back from its saved text after any moves, beside another yard's" (steps: Steps) {
  (works, other) = (Works.numbered(2), Works.numbered(3))
  var draft = Draft(Game(works.puzzle())), other_draft = Draft(Game(other.puzzle()))
  var notebook = Notebook {}, was_solved = false
  take_step(edit other_draft, :take_hint)
  notebook.save(other, other_draft)
  for step in steps {
    take_step(edit draft, step)
    was_solved = was_solved or draft.game.is_solved()
    notebook.save(works, draft)
    notebook = json.decode<Notebook>(json.encode(notebook))
    expect notebook.load(works, draft.game.puzzle) == draft
      and notebook.was_solved(works) == was_solved
  }

  expect notebook.load(other, other_draft.game.puzzle) == other_draft
    and not notebook.was_solved(other)
}

// Three yards with marks, of which the first is solved.
fn three_yards() -> Notebook {
  var notebook = Notebook {}
  for works in [Works.numbered(1), :fresh(:small, 3), :numbered(2)] {
    var draft = Draft(Game(works.puzzle()))
    for _ in 0..2 { take_step(edit draft, :take_hint) }
    for step in [Step.strike(0, 0), :note(1)] { take_step(edit draft, step) }
    notebook.save(works, draft)
  }

  notebook
}

// Reads the save with this text in place of one record, which must leave the others as they were.
fn read_with(notebook: Notebook, code: Str, text: Str) -> Notebook {
  save = json.encode(notebook).replace(json.encode(notebook.records[code]), text)
  found = from_text(save) else panic("none of it was read: {save}")
  expect found.records.keys() == notebook.records.keys()
  expect notebook.records.all((other, record) => other == code or found.records[other] == record)
  found
}

test "a slip at any place in a record leaves the other records as they were" {
  (notebook, code) = (three_yards(), each("1", "small-3", "2"))
  slip = each("", "x", "é", "10", `"`, `\`, `{`, `}`, `[`, `]`, ",", ":", "\n")
  record = json.encode(notebook.records[code])
  for at in 0..record.size {
    _ = read_with(notebook, code, "{record[..at]}{slip}{record[at + 1..]}")
  }
}

test "any text in place of a record leaves the others as they were" (text: Text) {
  _ = read_with(three_yards(), "small-3", text)
}

test "a record that can't be read is empty, unticked and known to be lost" {
  text = each(
    "7",
    "null",
    "",
    `{"was_solved": true, "was_solved": true}`,
    `{"was_solved": true, "falls": "\ud800"}`,
    `{"was_solved": true, "falls": 1e999}`,
    `{"falls": {"2": {"was_solved": true}}}`,
    `{"falls": {"1": {}, "2": 7`,
    "[".repeat(20_000) + "]".repeat(20_000),
  )
  expect read_with(three_yards(), "small-3", text).records["small-3"] == Record { is_lost: true }
}

test "a save that's cut short keeps the records before the cut" {
  notebook = three_yards()
  save = json.encode(notebook)
  for size in 0..save.size {
    whole = notebook.records.filter((_, record) => save[..size].contains(json.encode(record)))
    found = from_text(save[..size])?.records.filter((_, record) => not record.is_lost)
    expect found == if whole.is_empty() { none } else { some(whole) }
  }
}

test "a text with no records in it isn't a save" {
  expect from_text(each("[oops", "7", "[]", `{"records": 7}`)) is none
}

test "a yard with only marks is unfinished, and each change of a mark puts it first" {
  (one, other) = (Works.fresh(:small, 3), Works.fresh(:small, 4))
  var notebook = Notebook {}
  var draft = Draft(Game(one.puzzle()))
  var other_draft = Draft(Game(other.puzzle()))
  take_step(edit other_draft, :strike(0, 0))

  // The second step leaves as many marks as there were.
  for _ in 0..2 {
    take_step(edit draft, :note(1))
    notebook.save(one, draft)
    expect notebook.unfinished(none).first() == some(one) and notebook.marks_made(one) == 1
    notebook.save(other, other_draft)
  }

  expect notebook.unfinished(none) == [one, other]
  notebook.save(one, Draft(draft.game))
  expect notebook.unfinished(none) == [other]
}

test "a saved mark that the pencil couldn't have made is left out" {
  sound: List<Mark> = [:note(cell("B2"), :empty), :strike(fall_of(4, "A1", :east))]
  unsound = each(
    Mark.note(cell("B2"), :no_base),
    Mark.note(cell("D2"), :empty),
    Mark.note(cell("B3"), :empty),
    Mark.note(cell("F1"), :empty),
    Mark.strike(fall_of(4, "A1", :east)),
    Mark.strike(fall_of(4, "A1", :north)),
    Mark.strike(fall_of(9, "A1", :east)),
  )
  var notebook = Notebook {}
  notebook.records["1"] = Record { marks: sound + [unsound] }
  expect notebook.load(:numbered(1), Works.numbered(1).puzzle()).marks == sound
}

test "damage that looks like a yard's code doesn't wipe out its marks" {
  marked = Record { marks: [:note(cell("B2"), :empty)] }
  save = `{"records": {"2": {"falls": {"1": {}, "1": ` + json.encode(marked) + "}}"
  expect from_text(save)?.records.get("1") == some(marked)
}

// Where each letter of each field's name is, and the code of the record that it's in, if any.
fn letters_of_names(save: Str) -> List<(Int, Text?)> {
  var letters = List<(Int, Text?)>(), owner: Text? = none, start = 0
  parts = save.split('"').list()
  for i, part in parts {
    if parts.get(i + 1) is some(next) and next.starts_with(":") {
      if from_code(part) is none {
        for at in start..start + part.size { letters.push((at, owner)) }
      } else {
        owner = Text(part)
      }
    }

    start += part.size + 1
  }

  letters
}

test "a slip at any letter of any name costs just the record that it's in, which is known as lost" {
  var notebook = three_yards()
  notebook.records["2"].made_at = Moment.epoch()
  save = json.encode(notebook)
  slip = each("", "q", "Q", "qq", "é", " ", "7", `"`, `\`, `{`, `}`)
  for (at, owner) in letters_of_names(save) {
    var expected = copy notebook
    if owner is some(code) { expected.records[code] = Record { is_lost: true } }
    expect from_text("{save[..at]}{slip}{save[at + 1..]}") == some(expected)
  }
}

test "a field that an older version didn't write isn't damage" {
  fields = [`"falls": []`, `"fixed": []`, `"marks": []`, `"is_lost": false`]
  record = (fields[..each(0..=4)] + [`"was_solved": true`]).join(", ")
  found = from_text(`{"records": {"1": {` + record + "}}}")
  expect found?.records.get("1") == some(Record { was_solved: true })
}
