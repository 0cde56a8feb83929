import ./draft { Draft }
import ./game { Game }
import ./samples { cell }
import ./steps { Step, take_step }
import ./works { Works }

// Three yards with marks, of which the first is solved.
fn three_yards() -> Notebook {
  var notebook = Notebook {}
  for works in [Works.numbered(1), :fresh(:small, 3), :numbered(2)] {
    var draft = Draft(Game(works.puzzle()))
    for _ in 0..2 { take_step(edit draft, :take_hint) }
    for step in [Step.strike(0, 0), :note(1)] { take_step(edit draft, step) }
    notebook.save(works, draft)
  }

  notebook
}

// Reads the save with this text in place of one record, which must leave the others as they were.
fn read_with(notebook: Notebook, code: Str, text: Str) -> Notebook {
  save = json.encode(notebook).replace(json.encode(notebook.records[code]), text)
  found = from_text(save) else panic("none of it was read: {save}")
  expect found.records.keys() == notebook.records.keys()
  expect notebook.records.all((other, record) => other == code or found.records[other] == record)
  found
}

test "a slip at any place in a record leaves the other records as they were" {
  (notebook, code) = (three_yards(), each("1", "small-3", "2"))
  slip = each("", "x", "é", "10", `"`, `\`, `{`, `}`, `[`, `]`, ",", ":", "\n")
  record = json.encode(notebook.records[code])
  for at in 0..record.size {
    _ = read_with(notebook, code, "{record[..at]}{slip}{record[at + 1..]}")
  }
}

test "any text in place of a record leaves the others as they were" (text: Text) {
  _ = read_with(three_yards(), "small-3", text)
}

test "a record that can't be read is empty, unticked and known to be lost" {
  text = each(
    "7",
    "null",
    "",
    `{"was_solved": true, "was_solved": true}`,
    `{"was_solved": true, "falls": "\ud800"}`,
    `{"was_solved": true, "falls": 1e999}`,
    `{"falls": {"2": {"was_solved": true}}}`,
    `{"falls": {"1": {}, "2": 7`,
    "[".repeat(20_000) + "]".repeat(20_000),
  )
  expect read_with(three_yards(), "small-3", text).records["small-3"] == Record { is_lost: true }
}

test "a save that's cut short keeps the records before the cut" {
  notebook = three_yards()
  save = json.encode(notebook)
  for size in 0..save.size {
    whole = notebook.records.filter((_, record) => save[..size].contains(json.encode(record)))
    found = from_text(save[..size])?.records.filter((_, record) => not record.is_lost)
    expect found == if whole.is_empty() { none } else { some(whole) }
  }
}

test "a text with no records in it isn't a save" {
  expect from_text(each("[oops", "7", "[]", `{"records": 7}`)) is none
}

test "damage that looks like a yard's code doesn't wipe out its marks" {
  marked = Record { marks: [:note(cell("B2"), :empty)] }
  save = `{"records": {"2": {"falls": {"1": {}, "1": ` + json.encode(marked) + "}}"
  expect from_text(save)?.records.get("1") == some(marked)
}

// Where each letter of each field's name is, and the code of the record that it's in, if any.
fn letters_of_names(save: Str) -> List<(Int, Text?)> {
  var letters = List<(Int, Text?)>(), owner: Text? = none, start = 0
  parts = save.split('"').list()
  for i, part in parts {
    if parts.get(i + 1) is some(next) and next.starts_with(":") {
      if from_code(part) is none {
        for at in start..start + part.size { letters.push((at, owner)) }
      } else {
        owner = Text(part)
      }
    }

    start += part.size + 1
  }

  letters
}

test "a slip at any letter of any name costs just the record that it's in, which is known as lost" {
  var notebook = three_yards()
  notebook.records["2"].made_at = Moment.epoch()
  save = json.encode(notebook)
  slip = each("", "q", "Q", "qq", "é", " ", "7", `"`, `\`, `{`, `}`)
  for (at, owner) in letters_of_names(save) {
    var expected = copy notebook
    if owner is some(code) { expected.records[code] = Record { is_lost: true } }
    expect from_text("{save[..at]}{slip}{save[at + 1..]}") == some(expected)
  }
}

test "a field that an older version didn't write isn't damage" {
  fields = [`"falls": []`, `"fixed": []`, `"marks": []`, `"is_lost": false`]
  record = (fields[..each(0..=4)] + [`"was_solved": true`]).join(", ")
  found = from_text(`{"records": {"1": {` + record + "}}}")
  expect found?.records.get("1") == some(Record { was_solved: true })
}
