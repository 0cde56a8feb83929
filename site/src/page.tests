// How the page tests find squares on the canvas, and read what's drawn there.
import test_tabs { BrowserTab, css }
import ./picture/colors { Color }
import ./samples { cell }

pub fn board() -> Text { css("#board") }

// A tab with a yard open in it.
pub data Desk { tab: BrowserTab, side: Int }

// The pixel that's so far east and south of a square's middle. The grass is 0.62 of a square wide.
pub fn Desk.pixel(self, name: Str, east: F64 = 0.0, south: F64 = 0.0) -> (F64, F64) {
  square = @tab.bounding_box(board()).width / (F64(@side) + 1.24)
  ((F64(cell(name).column) + 1.12 + east) * square, (F64(cell(name).row) + 1.12 + south) * square)
}

pub fn Desk.color(self, name: Str, east: F64 = 0.0, south: F64 = 0.0) -> Color {
  (x, y) = @pixel(name, east: east, south: south)
  found = @tab.color_at(board(), x, y)
  Color { red: found.r, green: found.g, blue: found.b }
}

// What the face of a square's marker says, or "none" if it hasn't one.
pub fn Desk.marker(self, name: Str) -> Text {
  face = @color(name, east: -0.175)
  if face == colors.paper { return "short" }
  if face == colors.good { return "exact" }
  if face == colors.bad { "over" } else { "none" }
}
