// The canvas, and the pointer and the keys on it.
import browser
import ../picture/space { Point, canvas_size, map_point }
import ../rules/grid { Cell }
import ../rules/words
import ../state/hand
import ../state/mode
import ../state/pencil
import ../state/play
import ../state/scene
import ../state/show
import ../state/tutor

const map_label =
  "Map of the yard. Move with the arrow keys, and press Enter on a base and then on its tip."

const pencil_label = "Map of the yard, with the pencil on. Move with the arrow keys, and press Enter to choose a square."

const model_label = "Model of the yard, with its chimneys falling between the sheds. The left and right arrow keys turn it."

pub view Board() {
  var canvas: HTMLCanvasElement? = none
  var pixels = 0

  // A canvas comes back blank when the browser's graphics restart.
  var restarts = 0

  // The canvas has as many pixels as the screen gives it, so that its lines are sharp.
  fn watch(element: HTMLCanvasElement) {
    @canvas = element
    ResizeObserver(_ => {
      @pixels = (F64(element.client_width) * window.device_pixel_ratio).to_int_clamped(0, 2400)
    }).observe(element)

    element.on_contextrestored(_ => @restarts += 1)
  }

  task paint {
    restart on scene.picture, @pixels, @restarts

    if @canvas is some(canvas) and fresh_pen(canvas, @pixels) is some(pen) {
      match scene.picture {
        :map(map) => map.draw(pen)
        :finale(finale) => finale.draw(pen)
      }
    }
  }

  <canvas
    id="board"
    role="application"
    tabindex="0"
    class.model={mode.current is :finale}
    aria-label={label()}
    on.keydown={press_key(event)}
    on.mount={watch(element)}
    on.pointerdown={if event.button == 0 { press(event) }}
    on.pointermove={move(event)}
    on.pointerup={
      show.let_go()
      hand.release(event.id)
      if event.touch { hand.hide_idle_cursor() }
    }
    on.pointercancel={
      show.let_go()
      hand.forget_move()
      hand.hide_idle_cursor()
    }
    on.pointerleave={hand.hide_idle_cursor()}
  ></canvas>
  <p id="square" class="sr-only" aria-live="polite">
    if hand.cursor is some(cell) { {words.square(play.draft, cell)} }
  </p>
}

fn label() -> Str {
  match mode.current {
    :plan => map_label
    :pencil => pencil_label
    // Opening a hint doesn't rename the map.
    :hint(_) => if pencil.is_on { pencil_label } else { map_label }
    :finale => model_label
  }
}

fn press(event: PointerEvent) {
  match mode.current {
    :plan | :pencil => {
      pencil.point_at(point_under(event))
      hand.press_on(event.id, cell_under(event))
    }
    :hint(_) => tutor.point_at(point_under(event))
    :finale => show.grab(event.id)
  }
}

fn move(event: PointerEvent) {
  match mode.current {
    :plan | :pencil => {
      pencil.point_at(point_under(event))
      hand.move_to(event.id, cell_under(event))
    }
    :hint(_) => tutor.point_at(point_under(event))
    :finale => show.spin(event.id, -4.0 * event.dx / event.width)
  }
}

fn press_key(event: KeyEvent) {
  if event.ctrl or event.alt or event.meta { return }
  match mode.current {
    :plan | :pencil => move_by_key(event)
    // A hint's own buttons step through its arrows.
    :hint(_) => {}
    :finale => turn_by_key(event)
  }
}

fn move_by_key(event: KeyEvent) {
  match event.key {
    "ArrowUp" => hand.nudge(:north)
    "ArrowRight" => hand.nudge(:east)
    "ArrowDown" => hand.nudge(:south)
    "ArrowLeft" => hand.nudge(:west)
    "Enter" | " " => if not event.repeat and hand.cursor is some(cell) { hand.choose(cell) }
    else => return
  }

  event.prevent_default()
}

fn turn_by_key(event: KeyEvent) {
  match event.key {
    "ArrowLeft" => show.turn_by(0.25)
    "ArrowRight" => show.turn_by(-0.25)
    else => return
  }

  event.prevent_default()
}

fn point_under(event: PointerEvent) -> Point {
  map_point(play.yard.side, event.x / event.width, event.y / event.height)
}

// A drag that overshoots onto the grass still counts, but one that leaves the canvas doesn't.
fn cell_under(event: PointerEvent) -> Cell? {
  side = play.yard.side
  if not (0.0 <= event.x <= event.width and 0.0 <= event.y <= event.height) { return none }
  point = point_under(event)
  (low, high) = if hand.is_pressing { (0, side - 1) } else { (-1, Int(side)) }
  grid.cell_at(
    point.x.floor().to_int_clamped(low, high),
    point.y.floor().to_int_clamped(low, high),
    side,
  )
}

fn fresh_pen(canvas: HTMLCanvasElement, pixels: Int) -> CanvasRenderingContext2D? {
  if pixels == 0 { return none }
  if canvas.width != pixels or canvas.height != pixels {
    canvas.width = pixels
    canvas.height = pixels
  }

  pen = try canvas.get_context("2d")
  zoom = F64(pixels) / canvas_size
  pen.set_transform(zoom, 0, 0, zoom, 0, 0)
  pen.clear_rect(0, 0, canvas_size, canvas_size)
  pen
}
