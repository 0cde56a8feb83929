// What the page is showing. The canvas, its controls and the sidebar all go by this.
import ../rules/lesson { Lesson }
import ./pencil
import ./show
import ./tutor

pub type Mode = plan | pencil | hint(Lesson) | finale

// A hint and the finale never come together, since a solved yard has no hint, and a hint is closed
// by whatever changes the plan. Either one hides the pencil, which stays on behind it.
pub live current: Mode = if tutor.lesson is some(lesson) {
  :hint(lesson)
} else if show.is_on {
  :finale
} else if pencil.is_on {
  :pencil
} else {
  :plan
}
