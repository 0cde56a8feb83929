// A canvas's pen, with the few shapes that the pictures are made of.
import browser
import math { tau }
import ./colors { Color }
import ./space { Camera, Point }

pub data Brush { pen: CanvasRenderingContext2D, camera: Camera }

// Draws flat on the ground, with the yard's own coordinates.
pub fn Brush.on_ground(self, draw: fn()) {
  (x, y) = @camera.project(Point {})
  east = @camera.project(Point { x: 1.0 })
  south = @camera.project(Point { y: 1.0 })
  @pen.save()
  @pen.transform(east.0 - x, east.1 - y, south.0 - x, south.1 - y, x, y)
  draw()
  @pen.restore()
}

// Draws facing the eye, with the origin at a point and `size` squares to the unit.
pub fn Brush.facing(self, at: Point, size: F64, draw: fn()) {
  (x, y) = @camera.project(at)
  @pen.save()
  @pen.translate(x, y)
  @pen.scale(@camera.scale * size, @camera.scale * size)
  draw()
  @pen.restore()
}

// Adds a shape to fill. It's left open, since closing each shape of a long path is very slow.
pub fn Brush.outline(self, corners: [(F64, F64)]) {
  for i, (x, y) in corners {
    if i == 0 { @pen.move_to(x, y) } else { @pen.line_to(x, y) }
  }
}

pub fn Brush.polygon(self, corners: [(F64, F64)]) {
  @pen.begin_path()
  @outline(corners)
  @pen.close_path()
}

pub fn Brush.circle(self, x: F64, y: F64, radius: F64) {
  @pen.begin_path()
  @pen.arc(x, y, radius, 0, tau)
}

pub fn Brush.square(self, middle: Point, width: F64) {
  @pen.begin_path()
  @pen.round_rect(middle.x - width / 2.0, middle.y - width / 2.0, width, width, width / 6.0)
}

pub fn Brush.fill(self, color: Color, opacity: F64 = 1.0) {
  @pen.fill_style = color.css(opacity: opacity)
  @pen.fill()
}

pub fn Brush.stroke(self, color: Color, width: F64, opacity: F64 = 1.0) {
  @pen.stroke_style = color.css(opacity: opacity)
  @pen.line_width = width
  @pen.line_join = :round
  @pen.stroke()
}

// Browsers round tiny fonts up, so the text is set large and then scaled down.
pub fn Brush.label(self, text: Str, x: F64, y: F64, size: F64, color: Color) {
  @pen.save()
  @pen.translate(x, y)
  @pen.scale(size / 100.0, size / 100.0)
  @pen.font = "700 100px system-ui, sans-serif"
  @pen.text_align = :center
  @pen.fill_style = color.css()
  @pen.fill_text(text, 0, 36)
  @pen.restore()
}
