// What a page of a hint adds to the map.
import ../rules/fall { Fall }
import ./arrows { draw_arrow }
import ./brush { Brush }
import ./colors

pub data Argument {
  // The placements that the page rules out, and those that it leaves.
  failing: List<Fall>,
  surviving: List<Fall>,
  // If one of the failing placements is singled out, the rest are drawn faintly.
  singled_out: Fall? = none,
  // A fall that isn't in the plan, but whose rubble is counted for the sake of argument.
  supposed: Fall? = none,
}

pub fn Argument.draw_arrows(self, brush: Brush) {
  // Hundreds of arrows at full size would hide the map.
  size = if @failing.size > 60 { 0.55 } else { 1.0 }
  opacity = if @singled_out is none { 1.0 } else { 0.4 }
  for fall in @failing {
    draw_arrow(brush, fall, colors.bad, size: size, opacity: opacity)
  }

  if @singled_out is some(fall) { draw_arrow(brush, fall, colors.bad) }
  for fall in @surviving { draw_arrow(brush, fall, colors.ink) }
}
