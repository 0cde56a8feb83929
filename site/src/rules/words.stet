// What the page says about falls and plans. A chimney is named by its height, as in "the 5".
import ./draft { Draft }
import ./fall { Fall, Height }
import ./flaw { Flaw }
import ./game { Game, Refusal }
import ./grid { Cell }
import ./marks { Mark, Note, is_ruled_out, note_on }
import ./placements { Subject }
import ./yard { rubble_on }

pub const invitation = "Drag from where a chimney stood to where its tip landed."

pub const pencil_invitation =
  "The pencil is on. Choose a chimney or a marker to study, or a square to note."

pub const no_base_on_a_shed = "No chimney stood on a shed."
pub const no_note_on_a_shed = "A shed takes no note."
pub const cleared = "The map is clear. Undo brings your plan back."
pub const undone = "That’s undone."
pub const redone = "That’s done again."

pub fn course(fall: Fall) -> Text { "{fall.heading.name} from {fall.base.name()}" }

pub fn names(falls: [Fall]) -> Text {
  require not falls.is_empty()

  all = falls.map(fall => "the {fall.height}")
  last = all.size - 1
  if last == 0 { all[0] } else { "{all[..last].join(", ")} and {all[last]}" }
}

pub fn tally(count: Int, chimneys: Int) -> Text { "{count} of {chimneys} chimneys laid" }

// How far a yard has got, for its tile.
pub fn progress(count: Int, chimneys: Int, marks: Int) -> Text {
  if marks == 0 { return tally(count, chimneys) }
  "{tally(count, chimneys)}, {marks.with_noun("pencil mark", "pencil marks")}"
}

// What a screen reader calls a chimney in the rack, with the pencil off and then with it on.
pub fn in_rack(height: Height, placed: Fall?, is_fixed: Bool) -> Text {
  fall = placed else return "The {height}, still to place"
  if is_fixed {
    "The {height}, fixed {course(fall)}"
  } else {
    "Lift the {height}, which lies {course(fall)}"
  }
}

pub fn counted_in_rack(height: Height, placed: Fall?, open: Int) -> Text {
  place = if placed is some(fall) { ", which lies {course(fall)}" } else { "" }
  "The {height}{place}, {open.with_noun("open placement", "open placements")}"
}

pub fn how_to_lay(height: Height) -> Text {
  "To lay the {height}, drag from its base to a square {height} away."
}

pub fn asking_for_tip(base: Cell) -> Text {
  "If a chimney stood on {base.name()}, where did its tip land?"
}

pub fn refused(height: Int, reason: Refusal) -> Text {
  match reason {
    :unlisted => "No chimney here is {height.with_noun("square", "squares")} tall."
    :leaves_map => "The {height} would run off the map."
    :hits_shed(shed) => "The {height} would hit the shed at {shed.name()}."
    :clashes(other) =>
      "The {height} and the {other.height} can’t lie like that: no fall touches a base."
    :fixed => "A hint has fixed the {height}, so it stays where it is."
  }
}

pub fn laid(game: Game, fall: Fall) -> Text {
  news = "The {fall.height} lies {course(fall)}."
  if trouble(game) is some(problem) { "{news} {problem}" } else { news }
}

pub fn lifted(height: Height) -> Text { "The {height} is off the map again." }

// Adds a reminder to some news about a placement, if a mark rules that out.
pub fn with_reminder(news: Str, marks: [Mark], fall: Fall) -> Text {
  if is_ruled_out(marks, fall) { "{news} You had ruled that out." } else { news }
}

pub fn fixed(fall: Fall, before: Game, after: Game) -> Text {
  news = "The {fall.height} is fixed {course(fall)}."
  taken =
    before.falls().filter(other => other.height != fall.height and not after.falls().has(other))
  if taken.is_empty() { news } else { "{news} That took {names(taken)} off the map." }
}

pub fn studying(subject: Subject) -> Text {
  match subject {
    :chimney(height) =>
      "Studying the {height}. To strike a placement out, choose its base and then its tip."
    :marker(cell) =>
      "Studying {cell.name()}. Each arrow has the heights that could reach it from there."
  }
}

pub fn findings(subject: Subject, open: Int, struck: Int) -> Text {
  count = open.with_noun("open placement", "open placements")
  match subject {
    :chimney(height) if struck == 0 => "The {height} has {count}."
    :chimney(height) => "The {height} has {count}, and {struck} struck out."
    :marker(cell) if open == 0 => "Nothing left can reach {cell.name()}."
    :marker(cell) => "{count} can reach {cell.name()}."
  }
}

pub fn named(fall: Fall, is_struck: Bool) -> Text {
  "The {fall.height} {course(fall)}{if is_struck { ", struck out" } else { "" }}"
}

pub fn struck(fall: Fall, is_struck: Bool) -> Text {
  "The {fall.height} {course(fall)} is {if is_struck { "struck out" } else { "restored" }}."
}

// Why there's no need to strike a placement out.
pub fn impossible(fall: Fall, flaw: Flaw) -> Text {
  reason = match flaw {
    :leaves_map => "it would run off the map"
    :hits_shed(shed) => "it would hit the shed at {shed.name()}"
    :stands_on(measure) => "it would stand on the rubble at {measure.cell.name()}"
    :clashes(other) if fall.touches(other.base) => "it would touch the {other.height}’s base"
    :clashes(other) => "it would stand where the {other.height} lies"
    :overloads(measure) => "{measure.cell.name()} would have too much rubble"
    :crowds_out(_) | :starves(_, _) => panic("only a hint looks that far ahead")
  }

  "The {fall.height} {course(fall)} is already impossible: {reason}."
}

pub fn noted(cell: Cell, written: Note?) -> Text {
  note = written else return "{cell.name()} has no note now."
  "{cell.name()} is noted “{note.label}”."
}

// A marker that's short is no trouble until there's no chimney left to add to it.
fn trouble(game: Game) -> Text? {
  measures = game.puzzle.yard.measures
  if measures.first_where(it => game.standing(it) == :over) is some(measure) {
    return "There’s too much rubble on {measure.cell.name()}."
  }

  if game.falls().size < game.plan.size { return none }
  measure = try measures.first_where(it => game.standing(it) == :short)
  "Every chimney is down, but there’s too little rubble on {measure.cell.name()}."
}

// What's on a square, for someone who can't see the map.
pub fn square(draft: Draft, cell: Cell) -> Text {
  game = draft.game
  if game.puzzle.yard.sheds.has(cell) { return "{cell.name()}: shed" }
  var facts = List<Text>()
  if game.puzzle.yard.measures.first_where(it => it.cell == cell) is some(measure) {
    facts.push("measured {measure.total}")
  }

  if game.falls().first_where(it => it.base == cell) is some(fall) {
    facts.push("base of the {fall.height}, which fell {fall.heading.name}")
  } else {
    facts.push("{rubble_on(game.plan, cell).with_noun("load", "loads")} laid")
  }

  if note_on(draft.marks, cell) is some(note) { facts.push("noted “{note.label}”") }
  "{cell.name()}: {facts.join(", ")}"
}
