// The pencil, with which the player marks the map in place of laying chimneys on it.
import widgets/list_keys
import ../picture/arrows
import ../picture/heights
import ../picture/space { Point }
import ../rules/fall { Fall, Height }
import ../rules/grid { Cell }
import ../rules/placements { Subject, open_for, reaching, struck_for }
import ../rules/words
import ./play

pub var is_on = false

// What's being studied, which is nothing while the pencil is off.
pub var subject: Subject? = none

pub live studied_height: Height? = if @subject is some(:chimney(height)) { height } else { none }

var pointed_at: Fall? = none

// How many open placements each chimney has, or none while the pencil is off.
pub live counts: List<Int>? = if @is_on {
  play.yard.heights.map(
    height => open_for(play.yard, play.game.plan, play.draft.marks, height).size
  )
} else {
  none
}

// The subject's placements that are drawn as arrows, and those that are drawn as crossed arrows.
pub live open: List<Fall> = match @subject {
  some(:chimney(height)) => open_for(play.yard, play.game.plan, play.draft.marks, height)
  some(:marker(cell)) => reaching(play.yard, play.game.plan, play.draft.marks, cell)
  none => []
}

pub live struck: List<Fall> = if @subject is some(:chimney(height)) {
  struck_for(play.yard, play.game.plan, play.draft.marks, height)
} else {
  []
}

pub live shown =
  (@open + @struck).sorted_by(fall => (fall.base.row, fall.base.column, Int(fall.heading)))

// Which of those is drawn in full and named, if any is.
pub live spotlight: Size? = if @pointed_at is some(fall) { @shown.find(fall) } else { none }

// What the page says when it's waiting for a move.
pub live invitation: Text = if @subject is some(studied) {
  words.studying(studied)
} else if @is_on {
  words.pencil_invitation
} else {
  words.invitation
}

pub fn put_away() { (@is_on, @subject) = (false, none) }

pub fn toggle() {
  if @is_on { put_away() } else { @is_on = true }
  play.tell(@invitation)
}

// Studies something, or stops if it's what was being studied.
pub fn choose(chosen: Subject) {
  @subject = if @subject == some(chosen) { none } else { chosen }
  @pointed_at = none
  play.tell(@invitation)
}

pub fn stop_studying() {
  if @subject is some(studied) { choose(studied) }
}

pub fn choose_square(cell: Cell) {
  if play.yard.measures.any(measure => measure.cell == cell) {
    choose(:marker(cell))
  } else {
    play.turn_note(cell)
  }
}

// Strikes a placement out or restores it, and then studies its chimney. Returns false if it can't.
pub fn strike(fall: Fall) -> Bool {
  if not play.toggle_strike(fall) { return false }
  @subject = :chimney(fall.height)
  @pointed_at = none
  true
}

pub fn step(move: list_keys.Move) {
  @pointed_at =
    list_keys.item_after(move, @spotlight, @shown.size, :wrap, _ => true).map(at => @shown[at])
}

pub fn point_at(point: Point) {
  nearest = if @subject is some(:marker(_)) {
    heights.nearest(@shown, point)
  } else {
    arrows.nearest(@shown, point)
  }

  @pointed_at = nearest.map(at => @shown[at])
}
