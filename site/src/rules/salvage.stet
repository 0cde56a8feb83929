// Finds the records in a save that can't be read as a whole, so that each can be read by itself.
import json
import ./works { from_code }

pub data Scrap { code: Text, text: Text }

// Returns none unless the save is still JSON, with an object for its records.
pub fn by_structure(save: Str) -> List<Scrap>? {
  options = json.Options { allow_duplicates: true, keep_deeper_raw: true }
  document = json.parse_with(save, options) catch _ { return none }
  records = try document.at("records").as_object()
  records.map(record => Scrap { code: record.name, text: record.value.json() })
}

// After a stray quote or bracket, only a yard's code shows where the next record starts.
pub fn by_codes(save: Str) -> List<Scrap> {
  var scraps = List<Scrap>()
  parts = save.split('"').list()
  for at, part in parts {
    is_name = parts.get(at + 1) is some(next) and next.trim().starts_with(":")
    if is_name and from_code(part) is not none {
      scraps.push(Scrap { code: part, text: "" })
    } else if edit scraps.last() is some(scrap) {
      scrap.text.add("{part}\"")
    }
  }

  scraps.map(scrap => Scrap { ..scrap, text: first_value(scrap.text) })
}

// What's between a code's colon and the brace that closes its record. A sound record has no braces
// in its strings.
fn first_value(text: Str) -> Text {
  value = text.trim().strip_prefix(":") else text
  var depth = 0
  for at, byte in value.bytes {
    if byte == '{' { depth += 1 }
    if byte == '}' {
      depth -= 1
      if depth == 0 { return value[..at + 1] }
    }
  }

  value
}
