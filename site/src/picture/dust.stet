// Smoke from a chimney that's standing, and dust from one that's falling.
import browser
import math { tau }
import random
import ../rules/fall { Fall, loads_at_step }
import ../rules/gesture { aim_of }
import ../rules/timeline { progress }
import ./brush { Brush }
import ./chalk { along }
import ./colors { Color, rgb }
import ./space { Point, center_of }

const dust_color = rgb(0xf0dcc0)

fn draw_puff(brush: Brush, at: Point, radius: F64, color: Color, opacity: F64) {
  brush.facing(at, radius, () => {
    haze = brush.pen.create_radial_gradient(0, 0, 0.35, 0, 0, 1)
    haze.add_color_stop(0, color.css(opacity: opacity))
    haze.add_color_stop(1, color.css(opacity: 0.0))
    brush.circle(0.0, 0.0, 1.0)
    brush.pen.fill_style = haze
    brush.pen.fill()
  })
}

// Draws the last puffs that a chimney gives, between being rebuilt and being brought down.
pub fn draw_smoke(brush: Brush, fall: Fall, chimney: Int, seconds: F64) {
  var born = 2.6 + 0.12 * F64(chimney)
  while born < min(seconds, timeline.topples_at(chimney) + 0.3) {
    age = progress(seconds, born, born + 2.0)
    drift = Point { x: 1.3 * age * age, y: -0.6 * age, z: F64(fall.height) + 0.35 + 0.9 * age }
    if age < 1.0 {
      draw_puff(
        brush,
        center_of(fall.base).plus(drift),
        0.16 + 0.5 * age,
        colors.paper,
        0.7 * (1.0 - age),
      )
    }

    born += 0.22
  }
}

// Draws the blast at a chimney's foot, and then the cloud along its length.
pub fn draw_dust(brush: Brush, fall: Fall, chimney: Int, seconds: F64) {
  (topples, lands) = (timeline.topples_at(chimney), timeline.lands_at(chimney))
  draw_cloud(brush, fall, 0, 7, progress(seconds, topples - 0.1, topples + 1.2))
  age = progress(seconds, lands, lands + timeline.time_to_settle - 0.2)
  for step in 1..=fall.height {
    draw_cloud(brush, fall, step, 3 + 2 * loads_at_step(step, fall.height), age)
  }
}

fn draw_cloud(brush: Brush, fall: Fall, step: Int, puffs: Int, age: F64) {
  if age <= 0.0 or age >= 1.0 { return }
  var rng = random.new(fall.height * 100 + step)
  (x, y) = along(aim_of(fall), F64(step))
  spread = 1.0 - (1.0 - age).powi(4)
  for _ in 0..puffs {
    (angle, reach) = (tau * rng.float(), 0.25 + 0.6 * rng.float() * spread)
    at = Point {
      x: x + reach * angle.cos(),
      y: y + reach * angle.sin(),
      z: 0.2 + rng.float() * age,
    }

    draw_puff(
      brush,
      at,
      0.3 + 0.35 * spread,
      dust_color.lit(0.88 + 0.14 * rng.float()),
      0.7 * (1.0 - age).powi(2),
    )
  }
}
