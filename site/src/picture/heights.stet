// The placements that reach a marker from one base share an arrow, so each has a tile behind that
// with its height on it.
import browser
import ../rules/fall { Fall, Height }
import ../rules/gesture { aim_of }
import ../rules/grid
import ./brush { Brush }
import ./chalk { along }
import ./colors { paint_for }
import ./space { Point }

table tile_width(count: Int) -> F64 {
  1     => 0.46
  2..=4 => 0.36
  5..=6 => 0.31
  else  => 0.25
}

// The middle and the width of a fall's tile. A square's tiles are in rows that miss its arrow.
pub fn tile_of(fall: Fall, falls: [Fall]) -> (Point, F64) {
  sharing = falls.filter(other => other.base == fall.base)
  (count, at) = (sharing.size, sharing.count(other => other.height < fall.height))
  is_wide = count > 6 or (count > 4 and fall.heading is :north | :south)
  columns = if is_wide { 3 } else { min(count, 2) }
  width = tile_width(count)
  (x, y) = along(aim_of(fall), -0.11)
  middle = Point {
    x: x + width * (F64(at % columns) - F64(columns - 1) / 2.0),
    y: y + width * (F64(at / columns) - F64(count.ceil_div(columns) - 1) / 2.0),
  }

  (middle, width)
}

// The other tiles along a fall that's being sketched are faint, so that it shows through them.
pub fn draw_tiles(brush: Brush, falls: [Fall], sketch: Fall?) {
  for fall in falls {
    is_in_the_way = sketch is some(other) and other != fall and other.touches(fall.base)
    brush.pen.global_alpha = if is_in_the_way { 0.3 } else { 1.0 }
    (middle, width) = tile_of(fall, falls)
    brush.square(middle, width)
    brush.fill(paint_for(fall.height))
    brush.stroke(colors.paper, 0.02)
    brush.label("{fall.height}", middle.x, middle.y, width * 0.9, colors.paper)
  }

  brush.pen.global_alpha = 1.0
}

// Of the falls from the square that a point is on, the position of the one whose tile is nearest.
pub fn nearest(falls: [Fall], point: Point) -> Int? {
  here = falls.filter(
    fall => F64(fall.base.column) == point.x.floor() and F64(fall.base.row) == point.y.floor()
  )
  at = try point.nearest_of(here.map(fall => tile_of(fall, falls).0), 2.0)
  falls.find(here[at])
}

test "however many heights share a square, each tile is on it and can be pointed at" {
  (count, heading) = (each(1..=7), each(grid.Heading.all))
  heights: List<Height> = [3, 4, 5, 6, 7, 8, 9]
  falls =
    heights[..count].map(height => Fall { base: grid.Cell { column: 0, row: 0 }, heading, height })
  for at, fall in falls {
    (middle, width) = tile_of(fall, falls)
    expect [middle.x, middle.y].all(it => width / 2.0 <= it <= 1.0 - width / 2.0)
    expect nearest(falls, middle) == some(at)
  }
}
