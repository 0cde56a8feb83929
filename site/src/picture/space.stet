// Points in the yard, measured in squares, and the camera that puts them on the canvas.
import ../rules/grid { Cell, Side }

// The canvas is drawn as a square of this many units, whatever its size on the screen.
pub const canvas_size = 1000.0

// The width of the grass round the yard, which carries the letters and numbers.
pub const verge = 0.62

// x runs east from the yard's north-west corner, y runs south, and z runs up.
pub data Point { x: F64 = 0.0, y: F64 = 0.0, z: F64 = 0.0 }

pub fn Point.plus(self, other: Point) -> Point {
  Point { x: @x + other.x, y: @y + other.y, z: @z + other.z }
}

pub fn Point.times(self, factor: F64) -> Point {
  Point { x: @x * factor, y: @y * factor, z: @z * factor }
}

pub fn Point.minus(self, other: Point) -> Point { @plus(other.times(-1.0)) }

pub fn Point.dot(self, other: Point) -> F64 { @x * other.x + @y * other.y + @z * other.z }

pub fn Point.cross(self, other: Point) -> Point {
  Point {
    x: @y * other.z - @z * other.y,
    y: @z * other.x - @x * other.z,
    z: @x * other.y - @y * other.x,
  }
}

// The position of the first of the spots that are nearest on the ground, if any is within reach.
pub fn Point.nearest_of(self, spots: [Point], reach: F64) -> Int? {
  var best: Int? = none, shortest = reach
  for at, spot in spots {
    distance = (spot.x - @x).hypot(spot.y - @y)
    if distance < shortest { (best, shortest) = (some(at), distance) }
  }

  best
}

pub fn center_of(cell: Cell) -> Point {
  Point { x: F64(cell.column) + 0.5, y: F64(cell.row) + 0.5 }
}

// A view without perspective. The yard is turned by `yaw` about its middle, which is drawn at the
// height `middle_y`. Distances into the picture are scaled by `squash`, and heights by `lift`.
pub data Camera { side: Side, yaw: F64, squash: F64, lift: F64, scale: F64, middle_y: F64 }

// Looks straight down, but leans the sheds a little so that they read as buildings.
pub fn map_camera(side: Side) -> Camera {
  scale = canvas_size / (F64(side) + 2.0 * verge)
  Camera { side, yaw: 0.0, squash: 1.0, lift: 0.5, scale, middle_y: canvas_size / 2.0 }
}

pub fn Camera.project(self, point: Point) -> (F64, F64) {
  (x, y) = (point.x - F64(@side) / 2.0, point.y - F64(@side) / 2.0)
  across = x * @yaw.cos() - y * @yaw.sin()
  nearer = x * @yaw.sin() + y * @yaw.cos()
  (canvas_size / 2.0 + across * @scale, @middle_y + (nearer * @squash - point.z * @lift) * @scale)
}

// The direction from the yard to the eye.
pub fn Camera.toward_eye(self) -> Point {
  Point { x: @yaw.sin() * @lift, y: @yaw.cos() * @lift, z: @squash }
}

// The point of the map at these fractions of the canvas's width and height.
pub fn map_point(side: Side, across: F64, down: F64) -> Point {
  span = F64(side) + 2.0 * verge
  Point { x: across * span - verge, y: down * span - verge }
}

test "a point of the map is found where the map draws it" {
  (x, y) = map_camera(6).project(Point { x: 1.5, y: 4.25 })
  found = map_point(6, x / canvas_size, y / canvas_size)
  expect found.x.is_near(1.5, 1e-9) and found.y.is_near(4.25, 1e-9)
}
