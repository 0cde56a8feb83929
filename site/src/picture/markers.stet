// The surveyor's markers, which show a measurement and how much of it has been accounted for.
import browser
import math { tau }
import ../rules/yard { standing_of }
import ./brush { Brush }
import ./colors

const radius = 0.3

// Draws a marker round the origin. It has a notch for each load, which fills as rubble arrives.
pub fn draw_marker(brush: Brush, total: Int, rubble: Int) {
  standing = standing_of(total, rubble)
  is_short = standing == :short
  face = match standing {
    :short => colors.paper
    :exact => colors.good
    :over => colors.bad
  }

  brush.circle(0.0, 0.012, radius + 0.025)
  brush.fill(colors.ink, opacity: 0.55)
  brush.circle(0.0, 0.0, radius)
  brush.fill(face)
  if is_short { draw_notches(brush, total, rubble) } else { brush.stroke(colors.paper, 0.03) }
  brush.label("{total}", 0.0, 0.0, 0.33, if is_short { colors.ink } else { colors.paper })
  if standing == :over {
    brush.circle(0.27, -0.27, 0.16)
    brush.fill(colors.ink)
    brush.label("+{rubble - total}", 0.27, -0.27, 0.17, colors.paper)
  }
}

fn draw_notches(brush: Brush, total: Int, filled: Int) {
  sweep = tau / F64(total)
  for notch in 0..total {
    start = F64(notch) * sweep - tau / 4.0
    brush.pen.begin_path()
    brush.pen.arc(0, 0, radius - 0.055, start + 0.12, start + sweep - 0.12)
    brush.stroke(if notch < filled { colors.brick } else { colors.clay }, 0.055)
  }
}
