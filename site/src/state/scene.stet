// Chooses what the canvas shows.
import ../picture/argument { Argument }
import ../picture/finale { FinalePicture }
import ../picture/map { MapKind, MapPicture, Workings, WrongLine }
import ../picture/pencilling { Pencilling, Study }
import ../rules/deduction { Failure }
import ../rules/fall { Fall, falls_from }
import ../rules/game { Refusal }
import ../rules/gesture
import ../rules/grid { Cell }
import ../rules/lesson { Lesson }
import ../rules/marks { notes_among }
import ../rules/reasons
import ./hand
import ./mode
import ./pencil
import ./play
import ./show
import ./tutor

pub type Picture = map(MapPicture) | finale(FinalePicture)

pub live picture: Picture = match mode.current {
  :plan => :map(plan_picture())
  :pencil => :map(pencil_picture())
  :hint(lesson) => :map(hint_picture(lesson))
  :finale => :finale(finale_picture())
}

fn finale_picture() -> FinalePicture {
  FinalePicture {
    yard: play.yard,
    falls: play.game.falls(),
    seconds: show.seconds,
    turn: show.turn,
  }
}

fn hint_picture(lesson: Lesson) -> MapPicture {
  found = lesson.deduction
  var plan = found.known, wrong: WrongLine? = none
  var argument = Argument {
    failing: tutor.failures.map(failure => failure.fall),
    surviving: lesson.surviving(),
  }

  if lesson.is_concluded() { plan[found.chimney] = found.fall }
  if tutor.spotlit is some(failure) {
    wrong = line_of(failure)
    if lesson.topic() == some(:no_room) { argument.singled_out = failure.fall }
    if found.yard.has_room_for(failure.fall) { argument.supposed = failure.fall }
  }

  MapPicture { yard: found.yard, plan, kind: :hint(argument), wrong }
}

fn line_of(failure: Failure) -> WrongLine {
  WrongLine { aim: gesture.aim_of(failure.fall), culprit: reasons.culprit(failure) }
}

fn players_map(take kind: MapKind) -> MapPicture {
  MapPicture { yard: play.yard, plan: play.game.plan, kind }
}

fn workings(take targets: List<Fall>) -> Workings {
  Workings {
    notes: notes_among(play.draft.marks),
    anchor: hand.anchor,
    targets,
    cursor: hand.cursor,
  }
}

fn pencil_picture() -> MapPicture {
  targets = pencil.shown.filter(fall => some(fall.base) == hand.anchor)
  (sketch, wrong) = pencil_line()
  kind = MapKind.pencil(workings(targets), Pencilling { study: study(), sketch })
  MapPicture { ..players_map(kind), wrong }
}

// The move in hand is sketched, or else is a wrong line. With none, the spotlit placement is
// sketched.
fn pencil_line() -> (Fall?, WrongLine?) {
  aim = hand.aim else return (pencil.spotlight.map(at => pencil.shown[at]), none)
  fall = play.placement_of(aim) else return (none, WrongLine { aim })
  flaw = play.draft.objection(fall) else return (fall, none)
  (none, line_of(Failure { fall, flaw }))
}

fn study() -> Study {
  match pencil.subject {
    some(:chimney(_)) => :chimney(pencil.open, pencil.struck)
    some(:marker(cell)) => :marker(cell, pencil.open)
    none => :nothing
  }
}

// The plan, as it would be if the move in hand were finished now.
fn plan_picture() -> MapPicture {
  map = players_map(:plan(workings(targets_for(hand.anchor))))
  aim = hand.aim else return map
  fall = play.placement_of(aim) else return MapPicture { ..map, wrong: WrongLine { aim } }
  var preview = copy play.game
  preview.place(fall) catch reason {
    return MapPicture { ..map, wrong: WrongLine { aim, culprit: culprit_of(fall, reason) } }
  }

  MapPicture { ..map, plan: preview.plan }
}

fn targets_for(anchor: Cell?) -> List<Fall> {
  base = anchor else return []
  play.yard.heights
    .flat_map(height => falls_from(base, height))
    .filter(fall => play.game.refusal(fall) is none)
}

fn culprit_of(fall: Fall, reason: Refusal) -> Cell? {
  match reason {
    :hits_shed(shed) => shed
    :clashes(other) => fall.base_struck(other)
    :unlisted | :leaves_map | :fixed => none
  }
}
