// The pencil, with which the player marks the map in place of laying chimneys on it.
import ../rules/grid { Cell }
import ../rules/placements { open_for }
import ../rules/words
import ./play

pub var is_on = false

// How many open placements each chimney has, or none while the pencil is off.
pub live counts: List<Int>? = if @is_on {
  play.yard.heights.map(
    height => open_for(play.yard, play.game.plan, play.draft.marks, height).size
  )
} else {
  none
}

// What the page says when it's waiting for a move.
pub live invitation: Text = if @is_on { words.pencil_invitation } else { words.invitation }

pub fn put_away() { @is_on = false }

pub fn toggle() {
  if @is_on { put_away() } else { @is_on = true }
  play.tell(@invitation)
}

pub fn choose_square(cell: Cell) { play.turn_note(cell) }
