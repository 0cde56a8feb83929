// Drops the second half of a double click or tap, if the first half has put something else under
// it. Stet does that by itself only for one control in another's place, which leaves out the map
// and a button that has changed its job.
import browser
import ./hand

// A double tap's second half comes within this many milliseconds and pixels of its first.
const longest_gap = 500.0
const widest_gap = 40.0

// A button that has several jobs names its present one in `data-job`.
data Control { element: Element, job: Text? }
data Press { control: Control?, x: F64, y: F64 }

// The latest press that wasn't dropped, so that a third or a fourth in a row is dropped too.
var counted: Press? = none
var released_at = 0.0
var is_dropped = false

// These come before an element's own handlers, and also hear the notice, which is outside the page.
pub fn watch() {
  window.on_pointerdown(_ => @is_dropped = false, capture: true)
  window.on_pointerup(event => note_release(event), capture: true)
  window.on_click(event => screen_click(event), capture: true)
}

fn note_release(event: browser.PointerEvent) {
  @released_at = window.performance.now()
  if not @is_dropped {
    @counted = Press {
      control: control_of(event.target_element),
      x: event.client_x,
      y: event.client_y,
    }
  }
}

// A click that comes from a key has a count of 0.
fn screen_click(event: MouseEvent) {
  if @is_dropped and event.detail > 0 { event.stop_propagation() }
  @is_dropped = false
}

// The browser counts a mouse's clicks, at the speed that the player has set.
pub fn check_click(event: PointerEvent) {
  if event.click_count > 1 { drop_if_uncovered(event) }
}

// It doesn't count taps until they're over. The gap goes by the event's own time, since making up a
// yard can keep the page from hearing of it for a second.
pub fn check_tap(event: PointerEvent) {
  first = @counted else return
  is_near = max((event.client_x - first.x).abs(), (event.client_y - first.y).abs()) < widest_gap
  if (event.touch or event.pen) and is_near and event.time_stamp - @released_at < longest_gap {
    drop_if_uncovered(event)
  }
}

fn drop_if_uncovered(event: PointerEvent) {
  first = @counted else return
  pressed = browser.event_of(event.handle)?.target_element
  in_its_place = document.element_from_point(first.x, first.y)
  if control_of(pressed) == first.control or control_of(in_its_place) == first.control { return }
  @is_dropped = true

  // The map has already heard the press, but only makes a move when it's released.
  hand.call_off_move()
}

fn control_of(found: Element?) -> Control? {
  inner = try found
  element: Element = inner.closest("button") else inner
  Control { element, job: element.get_attribute("data-job") }
}
