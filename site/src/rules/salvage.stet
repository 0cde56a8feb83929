// Reads a save's text. If it's damaged, each record is found and read by itself, and the notebook
// is pieced together from those.
import json { Json }
import ./notebook { Notebook, Record }
import ./works { from_code }

// The text that was found under a yard's code, which may or may not be a sound record.
data Scrap { code: Text, text: Text }

// Returns none if the text is damaged. A name that no version has written is damage, since skipping
// it would quietly give its field the default.
pub fn read_sound<T: Json + Owned>(text: Str) -> T? {
  json.decode_saved<T>(text) catch _ { return none }
}

// A damaged record costs only its own yard. Returns none if none of the save can be read.
pub fn from_text(save: Str) -> Notebook? {
  claim if read_sound<Notebook>(save) is some(whole) { identical(result, some(whole)) }

  if read_sound<Notebook>(save) is some(whole) { return whole }
  if by_structure(save) is some(scraps) { return piece_together(scraps) }
  found = piece_together(by_codes(save))
  if found.records.all((_, record) => record.is_lost) { none } else { found }
}

fn piece_together(scraps: [Scrap]) -> Notebook {
  // A sound record is kept, whatever is in those with other codes.
  claim every scrap in scraps {
    if read_sound<Record>(scrap.text) is some(record) and is_alone(scrap, scraps) {
      result.records.get(scrap.code) == some(record)
    }
  }

  var records = Map<Text, Record>()
  for at, scrap in scraps {
    invariant every code, _ in records { scraps[..at].any(it => it.code == code) }
    invariant every done in scraps[..at] {
      if read_sound<Record>(done.text) is some(sound) and is_alone(done, scraps) {
        records.get(done.code) == some(sound)
      }
    }

    record = read_sound<Record>(scrap.text) else Record { is_lost: true }

    // Damage can look like another yard's code, and mustn't wipe out that yard's record.
    if records.get(scrap.code) is some(rival) and worth_of(rival) >= worth_of(record) { continue }
    records[scrap.code] = record
  }

  Notebook { records }
}

spec fn is_alone(scrap: Scrap, scraps: [Scrap]) -> Bool {
  every other in scraps { other.code != scrap.code or other == scrap }
}

// Of two records under one code, the one that's worth more is kept, or else the first. The fields
// are compared in this order, so a tick beats any plan, and even an empty record beats a lost one.
data Worth { is_ticked: Bool, chimneys: Int, marks: Int, is_readable: Bool }
Worth is Ordered

fn worth_of(record: Record) -> Worth {
  Worth {
    is_ticked: record.was_solved,
    chimneys: record.falls.size,
    marks: record.marks.size,
    is_readable: not record.is_lost,
  }
}

// Returns none unless the save is still JSON, with an object for its records.
fn by_structure(save: Str) -> List<Scrap>? {
  options = json.Options { allow_duplicates: true, keep_deeper_raw: true }
  document = json.parse_with(save, options) catch _ { return none }
  records = try document.at("records").as_object()
  records.map(record => Scrap { code: record.name, text: record.value.json() })
}

// After a stray quote or bracket, only a yard's code shows where the next record starts.
fn by_codes(save: Str) -> List<Scrap> {
  var scraps = List<Scrap>()
  parts = save.split('"').list()
  for at, part in parts {
    is_name = parts.get(at + 1) is some(next) and next.trim().starts_with(":")
    if is_name and from_code(part) is not none {
      scraps.push(Scrap { code: part, text: "" })
    } else if edit scraps.last() is some(scrap) {
      scrap.text.add("{part}\"")
    }
  }

  scraps.map(scrap => Scrap { ..scrap, text: first_value(scrap.text) })
}

// What's between a code's colon and the brace that closes its record. A sound record has no braces
// in its strings.
fn first_value(text: Str) -> Text {
  value = text.trim().strip_prefix(":") else text
  var depth = 0
  for at, byte in value.bytes {
    if byte == '{' { depth += 1 }
    if byte == '}' {
      depth -= 1
      if depth == 0 { return value[..at + 1] }
    }
  }

  value
}
