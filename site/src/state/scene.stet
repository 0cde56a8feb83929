// Chooses what the canvas shows.
import ../picture/finale { FinalePicture }
import ../picture/map { MapPicture }
import ../rules/deduction { Failure }
import ../rules/fall { Fall, falls_from }
import ../rules/game { Refusal }
import ../rules/gesture { Aim }
import ../rules/grid { Cell }
import ../rules/lesson { Lesson }
import ../rules/reasons
import ./hand
import ./mode
import ./pencil
import ./play
import ./show
import ./tutor

pub type Picture = map(MapPicture) | finale(FinalePicture)

pub live picture: Picture = match mode.current {
  :plan => :map(plan_picture())
  :pencil => :map(pencil_picture())
  :hint(lesson) => :map(hint_picture(lesson))
  :finale => :finale(finale_picture())
}

fn finale_picture() -> FinalePicture {
  FinalePicture { yard: play.yard, falls: play.game.falls(), seconds: show.seconds, turn: show.turn }
}

fn hint_picture(lesson: Lesson) -> MapPicture {
  found = lesson.deduction
  var map = MapPicture {
    yard: found.yard,
    plan: found.known,
    failing: tutor.failures.map(failure => failure.fall),
    surviving: lesson.surviving(),
  }

  if lesson.is_concluded() { map.plan[found.chimney] = found.fall }
  failure = tutor.spotlit else return map
  map.wrong = gesture.aim_of(failure.fall)
  map.culprit = reasons.culprit(failure)
  if lesson.topic() == some(:no_room) { map.singled_out = failure.fall }
  if found.yard.has_room_for(failure.fall) { map.supposed = failure.fall }
  map
}

fn pencil_picture() -> MapPicture {
  var map = MapPicture {
    yard: play.yard,
    plan: play.game.plan,
    anchor: hand.anchor,
    targets: pencil.shown.filter(fall => some(fall.base) == hand.anchor),
    cursor: hand.cursor,
    marks: play.draft.marks,
    surviving: pencil.open,
    struck: pencil.struck,
    studied: if pencil.subject is some(:marker(cell)) { cell } else { none },
    sketch: pencil.spotlight.map(at => pencil.shown[at]),
  }

  aim = hand.aim else return map
  map.sketch = play.placement_of(aim)
  if map.sketch is some(fall) and play.draft.objection(fall) is some(flaw) {
    map.culprit = reasons.culprit(Failure { fall, flaw })
    map.sketch = none
  }

  if map.sketch is none { map.wrong = aim }
  map
}

// The plan, as it would be if the move in hand were finished now.
fn plan_picture() -> MapPicture {
  var map = MapPicture {
    yard: play.yard,
    plan: play.game.plan,
    anchor: hand.anchor,
    targets: targets_for(hand.anchor),
    cursor: hand.cursor,
    marks: play.draft.marks,
  }

  aim = hand.aim else return map
  if play.refusal_of(aim) is some(reason) {
    map.wrong = aim
    map.culprit = culprit_of(aim, reason)
  } else if aim.fall() is some(fall) {
    var preview = copy play.game
    preview.place(fall) catch _ { panic("a fall with no refusal was refused") }
    map.plan = preview.plan
  }

  map
}

fn targets_for(anchor: Cell?) -> List<Fall> {
  base = anchor else return []
  play.yard.heights
    .flat_map(height => falls_from(base, height))
    .filter(fall => play.game.refusal(fall) is none)
}

fn culprit_of(aim: Aim, reason: Refusal) -> Cell? {
  match reason {
    :hits_shed(shed) => shed
    :clashes(other) => (try aim.fall()).base_struck(other)
    :unlisted | :leaves_map | :fixed => none
  }
}
