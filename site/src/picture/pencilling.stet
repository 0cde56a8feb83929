// What the pencil adds to the map.
import ../rules/fall { Fall }
import ../rules/grid { Cell }
import ./arrows { draw_arrow, draw_crossed_arrow }
import ./brush { Brush }
import ./chalk
import ./colors
import ./heights
import ./space { Point, center_of }

pub type Study =
  | nothing
  | chimney(open: List<Fall>, struck: List<Fall>)
  | marker(cell: Cell, reaching: List<Fall>)

// The sketch is a placement that's drawn in full, but whose rubble isn't counted.
pub data Pencilling { study: Study, sketch: Fall? }

pub fn Pencilling.draw_highlight(self, brush: Brush) {
  :marker(cell, _) = @study else return
  brush.square(center_of(cell), 0.95)
  brush.fill(colors.yellow)
  brush.stroke(colors.graphite, 0.05)
}

pub fn Pencilling.draw_arrows(self, brush: Brush) {
  match @study {
    :nothing => {}
    :chimney(open, struck) => {
      for fall in open { draw_arrow(brush, fall, colors.ink) }
      for fall in struck { draw_crossed_arrow(brush, fall) }
    }
    :marker(_, reaching) => {
      for fall in reaching { draw_arrow(brush, fall, colors.ink) }
      heights.draw_tiles(brush, reaching, @sketch)
    }
  }

  if @sketch is some(fall) { chalk.draw_target(brush, fall) }
}

// If a square has tiles with heights on it, the corner that they leave free, beside their arrow.
pub fn Pencilling.corner_by_tiles(self, cell: Cell) -> Point? {
  :marker(_, reaching) = @study else return none
  heading = (try reaching.first_where(fall => fall.base == cell)).heading
  Point {
    x: if heading == :west { -0.36 } else { 0.36 },
    y: if heading == :north { -0.36 } else { 0.36 },
  }
}
