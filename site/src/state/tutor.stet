// The hint that's open, if there's one.
import ../picture/arrows
import ../picture/space { Point }
import ../rules/deduction { Failure }
import ../rules/lesson { Lesson }
import ../rules/reasons
import ./pencil
import ./play

pub var lesson: Lesson? = none

// Which of this page's failures is drawn in full and explained.
pub var spotlight = 0

// Those that are about the same square come together, and those that are about none come last.
pub live failures = (@lesson?.failing() else []).sorted_by(failure => {
  if reasons.culprit(failure) is some(cell) { (0, cell.row, cell.column) } else { (1, 0, 0) }
})

pub live spotlit: Failure? = @failures.get(@spotlight)

pub fn open() {
  if @lesson is not none { return }
  @lesson = play.game.hint(studied: pencil.studied_height)
  @spotlight = 0
}

// The focus goes back to the button that opens a hint, unless the finale has taken its place.
pub fn close() {
  if @lesson.take() is not none and not play.game.is_solved() { Window.focus("hint") }
}

pub fn go_on() {
  if edit @lesson is some(lesson) { lesson.go_on() }
  @spotlight = 0
}

pub fn go_back() {
  if edit @lesson is some(lesson) { lesson.go_back() }
  @spotlight = 0
}

pub fn accept() {
  if @lesson is some(lesson) { play.fix(lesson) }
  close()
}

pub fn turn_spotlight(by: Int) {
  if not @failures.is_empty() { @spotlight = (@spotlight + by).floor_mod(@failures.size) }
}

pub fn point_at(point: Point) {
  if arrows.nearest(@failures.map(failure => failure.fall), point) is some(at) { @spotlight = at }
}
