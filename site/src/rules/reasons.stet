// What a hint says.
import ./deduction { Deduction, Failure }
import ./fall { Fall, Height }
import ./flaw { is_option, is_true }
import ./game { Game }
import ./grid { Cell }
import ./lesson { Lesson, Topic }
import ./words
import ./yard { Measure, rubble_on }

pub table heading_for(topic: Topic) -> Str {
  :no_room    => "Off the map or on a shed"
  :buried     => "Standing in rubble"
  :clash      => "A base gets hit"
  :too_much   => "Too much on a marker"
  :too_little => "Too little on a marker"
  :crowding   => "No room for another"
}

// The main point of the page that's open.
pub fn argument(lesson: Lesson) -> Text {
  found = lesson.deduction
  topic = lesson.topic()
    else return "Only one placement is left. The {found.fall.height} fell {words.course(found.fall)}."

  count = lesson.failing().size
  before = count + lesson.surviving().size
  match topic {
    :no_room => "It could stand on any square and fall four ways. Of those {before} placements, {count} would run off the map or hit a shed."
    :buried => "Of the {before} left, {count} would stand on a marker that shows rubble. No rubble can lie on a base."
    :clash =>
      "Of the {before} left, {count} would hit another chimney’s base, or stand where one fell."
    :too_much =>
      "Of the {before} left, {count} would put more rubble on a marker than was measured."
    :too_little => "Of the {before} left, {count} would leave a marker short, wherever the rest fell without spoiling a marker."
    :crowding => "Of the {before} left, {count} would leave another chimney nowhere to fall without spoiling a marker."
  }
}

pub fn explain(found: Deduction, failure: Failure) -> Text {
  "If it fell {words.course(failure.fall)}, {reason_for(found, failure)}."
}

fn reason_for(found: Deduction, failure: Failure) -> Text {
  claim if found.failures.has(failure) { is_true_to_say(found, failure.fall, result) }

  fall = failure.fall
  match failure.flaw {
    :leaves_map => "it would run off the map"
    :hits_shed(shed) => "it would touch the shed at {shed.name()}"
    :stands_on(measure) =>
      "its base would be under {measure.total.with_noun("load", "loads")} of rubble"
    :clashes(other) if fall.touches(other.base) =>
      "it would touch the {other.height}’s base at {other.base.name()}"
    :clashes(other) => "the {other.height} would fall on its base"
    :overloads(measure) => {
      loads = rubble_on(found.known, measure.cell) + fall.loads_on(measure.cell)
      "{measure.cell.name()} would have {loads.with_noun("load", "loads")}, but it measures {measure.total}"
    }
    :starves(measure, 0) =>
      "no rubble could reach {measure.cell.name()}, which measures {measure.total}"
    :starves(measure, most) => {
      "{measure.cell.name()} could get at most {most.with_noun("load", "loads")} in all, but it measures {measure.total}"
    }
    :crowds_out(chimney) => "the {found.yard.heights[chimney]} would have nowhere to fall"
  }
}

// All that may be said against a placement, each beside the facts that make it true. This starts
// from the map and not from a Flaw, so a sentence can't name the wrong square, chimney or number.
spec fn is_true_to_say(found: Deduction, fall: Fall, said: Str) -> Bool {
  (yard, known) = (found.yard, found.known)
  supposed = known.with_item_at(found.chimney, some(fall))

  (not fall.is_within(yard.side) and said == "it would run off the map")
    or (any shed in yard.sheds {
      fall.touches(shed) and said == "it would touch the shed at {shed.name()}"
    })
    or (any placed in known { placed is some(other) and is_true_of_base(fall, other, said) })
    or (any measure in yard.measures { is_true_of_marker(found, fall, measure, said) })
    or (any chimney, height in yard.heights {
      (every option: Fall { not is_option(yard, supposed, chimney, option) })
        and said == "the {height} would have nowhere to fall"
    })
}

spec fn is_true_of_base(fall: Fall, other: Fall, said: Str) -> Bool {
  (fall.touches(other.base)
      and said == "it would touch the {other.height}’s base at {other.base.name()}")
    or (other.loads_on(fall.base) > 0 and said == "the {other.height} would fall on its base")
}

spec fn is_true_of_marker(found: Deduction, fall: Fall, measure: Measure, said: Str) -> Bool {
  (cell, total) = (measure.cell, measure.total)
  loads = rubble_on(found.known, cell) + fall.loads_on(cell)

  (cell == fall.base
      and total > 0
      and said == "its base would be under {total.with_noun("load", "loads")} of rubble")
    or (loads > total
      and said
        == "{cell.name()} would have {loads.with_noun("load", "loads")}, but it measures {total}")
    or (is_true(found.yard, found.known, found.chimney, fall, :starves(measure, 0))
      and said == "no rubble could reach {cell.name()}, which measures {total}")
    or (any most: Int {
      is_true(found.yard, found.known, found.chimney, fall, :starves(measure, most))
        and said
          == "{cell.name()} could get at most {most.with_noun("load", "loads")} in all, but it measures {total}"
    })
}

// The square that a failure is about, if there's one.
pub fn culprit(failure: Failure) -> Cell? {
  match failure.flaw {
    :hits_shed(shed) => shed
    :clashes(other) => failure.fall.base_struck(other)
    :stands_on(measure) | :overloads(measure) | :starves(measure, _) => measure.cell
    :leaves_map | :crowds_out(_) => none
  }
}

// Says why a hint isn't about the studied chimney, unless the player already has that one right.
pub fn detour(found: Deduction, studied: Height?) -> Text? {
  height = try studied
  if height == found.fall.height or found.known.any(placed => placed?.height == some(height)) {
    return none
  }

  "A hint can’t pin the {height} down until you have more chimneys right, so this one is about the {found.fall.height}."
}

// Says which of the player's chimneys the hint relies on, and which it leaves off the map.
pub fn footing(found: Deduction, game: Game) -> Text {
  right = found.known.filter_map(placed => placed)
  wrong = game.falls().filter(fall => not right.has(fall))
  var sentences = List<Text>()
  if not right.is_empty() {
    sentences.push("The hint builds on {words.names(right)}, which you have right.")
  }

  if not wrong.is_empty() {
    sentences.push("The hint sets aside {words.names(wrong)}, which you don’t have right yet.")
  }

  sentences.join(" ")
}
