// The move that the player is in the middle of. A fall is either dragged from its base to its tip,
// or made by choosing one and then the other. It's then laid, or with the pencil, struck out.
import ../rules/gesture { Aim, aim_at, are_in_line }
import ../rules/grid { Cell, Heading }
import ../rules/words
import ./pencil
import ./play

// A pointer that's down on the map.
data Grip { pointer: Int, from: Cell, is_drag: Bool = false }

var grip: Grip? = none

// The base that has been chosen, and is waiting for its tip.
pub var anchor: Cell? = none
pub var cursor: Cell? = none

pub live aim = current_aim()
pub live is_pressing = @grip is not none

fn current_aim() -> Aim? {
  target = try @cursor
  if @grip is some(held) and held.is_drag { return aim_at(held.from, target) }
  base = try @anchor
  if are_in_line(base, target) { aim_at(base, target) } else { none }
}

// This leaves the message alone, for a caller that has its own or none to give.
pub fn forget_move() {
  @grip = none
  @anchor = none
}

pub fn forget_move_and_cursor() {
  forget_move()
  @cursor = none
}

// This also takes back the question of where the tip landed, if the page has asked it.
pub fn call_off_move() {
  if @anchor is not none { play.tell(pencil.invitation) }
  forget_move()
}

// A drag keeps its cursor.
pub fn hide_idle_cursor() {
  if @grip is none { @cursor = none }
}

// A second finger is ignored until the first is lifted.
fn is_another(pointer: Int) -> Bool { @grip is some(held) and held.pointer != pointer }

pub fn press_on(pointer: Int, cell: Cell?) {
  if is_another(pointer) { return }
  @cursor = cell
  if cell is some(from) { @grip = Grip { pointer, from } } else { call_off_move() }
}

pub fn move_to(pointer: Int, cell: Cell?) {
  if is_another(pointer) { return }
  @cursor = cell
  if edit @grip is some(held) and cell != some(held.from) {
    held.is_drag = true
    @anchor = none
  }
}

pub fn release(pointer: Int) {
  if is_another(pointer) { return }
  dragged = @aim
  held = @grip.take() else return
  if not held.is_drag { choose(held.from) } else if dragged is some(line) { finish(line) }
}

// Returns false, and says why, if the line makes no move.
fn finish(line: Aim) -> ignorable Bool {
  fall = play.placement_of(line) else {
    play.tell(words.refused(line.length, :unlisted))
    return false
  }

  if pencil.is_on { pencil.strike(fall) } else { play.lay(fall) }
}

// The first arrow key only brings the cursor onto the map.
pub fn nudge(heading: Heading) {
  from = @cursor else {
    @cursor = @anchor else Cell { column: 0, row: 0 }
    return
  }

  next = grid.cell_at(from.column + heading.across, from.row + heading.down, play.yard.side)
  @cursor = next else from
}

pub fn choose(cell: Cell) {
  if pencil.is_on and pencil.subject is not some(:chimney(_)) { return pencil.choose_square(cell) }
  if @anchor is some(base) and are_in_line(base, cell) {
    line = aim_at(base, cell) else return call_off_move()

    // A square that's next to the base is most likely the one that was meant as the base.
    if line.length > 1 {
      if finish(line) { forget_move() }
      return
    }
  }

  @anchor = none
  if not pencil.is_on and play.game.chimney_on(cell) is some(chimney) {
    play.lift(chimney)
  } else if play.yard.sheds.has(cell) {
    play.tell(words.no_base_on_a_shed)
  } else {
    @anchor = cell
    play.tell(words.asking_for_tip(cell))
  }
}
