// The solved yard as a model, in which the chimneys stand again and then come down.
import browser
import ../rules/fall { Fall }
import ../rules/grid { Cell }
import ../rules/timeline { eased, lands_at, progress }
import ../rules/yard { Measure, Yard }
import ./brickwork
import ./brush { Brush }
import ./chalk
import ./colors
import ./dust
import ./markers { draw_marker }
import ./scenery
import ./solid { Solid }
import ./space { Camera, Point, center_of, map_camera }

// `turn` is how far the player has spun the model, in radians.
pub data FinalePicture { yard: Yard, falls: List<Fall>, seconds: F64, turn: F64 }

type Prop = solid(Solid) | marker(Measure)

pub fn FinalePicture.draw(self, pen: CanvasRenderingContext2D) {
  brush = Brush { pen, camera: @camera() }
  buildings = @yard.sheds.flat_map(scenery.shed) + @chimneys()
  scenery.draw_ground(brush, buildings)
  brush.on_ground(() => {
    pen.global_alpha = 1.0 - 0.65 * timeline.swing(@seconds)
    for fall in @falls { chalk.draw_fall(brush, fall) }
  })

  eye = brush.camera.toward_eye()
  solids = buildings + @heaps()
  props = solids.map(it => Prop.solid(it)) + @yard.measures.map(it => Prop.marker(it))
  for prop in props.sorted_by(it => @position(it).dot(eye).ordered_bits()) {
    match prop {
      :solid(solid) => solid.draw(brush)
      :marker(measure) => @draw_signpost(brush, measure)
    }
  }

  for chimney, fall in @falls {
    dust.draw_smoke(brush, fall, chimney, @seconds)
    dust.draw_dust(brush, fall, chimney, @seconds)
  }
}

// It swings down from the map's view, and closes in once there's nothing tall left to fit.
fn FinalePicture.camera(self) -> Camera {
  map = map_camera(@yard.side)
  swing = timeline.swing(@seconds)
  last_landing = lands_at(@falls.size - 1)
  closing = eased(@seconds, last_landing, last_landing + timeline.time_to_settle)
  Camera {
    side: @yard.side,
    yaw: swing * (0.55 + @turn),
    squash: mix(map.squash, mix(0.52, 0.68, closing), swing),
    lift: mix(map.lift, mix(0.85, 0.73, closing), swing),
    scale: map.scale * mix(1.0, 0.69, swing),
    middle_y: mix(map.middle_y, mix(690.0, 500.0, closing), swing) + @jolt(),
  }
}

fn mix(from: F64, to: F64, part: F64) -> F64 { from + (to - from) * part }

// The ground shakes for a moment at each landing.
fn FinalePicture.jolt(self) -> F64 {
  var jolt = 0.0
  for chimney, fall in @falls {
    age = progress(@seconds, lands_at(chimney), lands_at(chimney) + 0.45)
    jolt += F64(fall.height) * (1.0 - age) * (age * 22.0).sin()
  }

  jolt
}

fn FinalePicture.landed(self) -> [Fall] { @falls[..timeline.landed(@falls.size, @seconds)] }

fn FinalePicture.chimneys(self) -> List<Solid> {
  var solids = @falls.flat_map(brickwork.stump)
  for chimney in @landed().size..@falls.size {
    (built, lean) = (timeline.rise(chimney, @seconds), timeline.lean(chimney, @seconds))
    solids.append(brickwork.chimney(@falls[chimney], built, lean))
  }

  solids
}

fn FinalePicture.rubble_on(self, cell: Cell) -> Int { @landed().sum(fall => fall.loads_on(cell)) }

fn FinalePicture.heaps(self) -> List<Solid> {
  grid.all_cells(@yard.side).flat_map(cell => {
    latest = @landed().find_last_where(fall => fall.loads_on(cell) > 0) else return []
    brickwork.heap(
      cell,
      @rubble_on(cell),
      progress(@seconds, lands_at(latest), lands_at(latest) + 0.55),
    )
  })
}

fn FinalePicture.position(self, prop: Prop) -> Point {
  match prop {
    :solid(solid) => solid.middle
    :marker(measure) => @sign_for(measure)
  }
}

// As the view swings, each marker rises on a post to clear the rubble that's coming.
fn FinalePicture.sign_for(self, measure: Measure) -> Point {
  center_of(measure.cell)
    .plus(Point { z: timeline.swing(@seconds) * (0.45 + 0.09 * F64(measure.total)) })
}

fn FinalePicture.draw_signpost(self, brush: Brush, measure: Measure) {
  swing = timeline.swing(@seconds)
  sign = @sign_for(measure)
  foot = Point { ..sign, z: 0.085 * F64(@rubble_on(measure.cell)) }
  brush.polygon([brush.camera.project(foot), brush.camera.project(sign)])
  brush.stroke(colors.ink, 0.035 * brush.camera.scale)

  // The markers show the player's plan until the chimneys begin to rise.
  rubble = if swing < 0.5 { measure.total } else { @rubble_on(measure.cell) }
  brush.facing(sign, mix(1.0, 0.62, swing), () => draw_marker(brush, measure.total, rubble))
}
