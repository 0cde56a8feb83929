// The canvas, and the pointer on it.
import browser
import ./grid { Cell }
import ./hand
import ./picture/space { canvas_size, map_point }
import ./play
import ./scene

pub view Board() {
  var canvas: HTMLCanvasElement? = none
  var pixels = 0

  // The canvas has as many pixels as the screen gives it, so that its lines are sharp.
  fn watch(element: HTMLCanvasElement) {
    @canvas = element
    ResizeObserver(_ => {
      @pixels = (F64(element.client_width) * window.device_pixel_ratio).to_int_clamped(0, 2400)
    }).observe(element)
  }

  task paint {
    restart on scene.picture, @pixels

    if @canvas is some(canvas) and fresh_pen(canvas, @pixels) is some(pen) {
      scene.picture.draw(pen)
    }
  }

  <canvas
    id="board"
    role="img"
    aria-label="Map of the yard"
    on.mount={watch(element)}
    on.pointerdown={if event.button == 0 { hand.press_on(event.id, cell_under(event)) }}
    on.pointermove={hand.move_to(event.id, cell_under(event))}
    on.pointerup={
      hand.release(event.id)
      if event.touch { hand.leave() }
    }
    on.pointercancel={
      hand.let_go()
      hand.leave()
    }
    on.pointerleave={hand.leave()}
  ></canvas>
}

// A drag that overshoots onto the grass still counts, but one that leaves the canvas doesn't.
fn cell_under(event: PointerEvent) -> Cell? {
  side = play.yard.side
  (across, down) = (event.x / event.width, event.y / event.height)
  if not (0.0 <= across <= 1.0 and 0.0 <= down <= 1.0) { return none }
  point = map_point(side, across, down)
  (low, high) = if hand.is_pressing { (0, side - 1) } else { (-1, Int(side)) }
  grid.cell_at(
    point.x.floor().to_int_clamped(low, high),
    point.y.floor().to_int_clamped(low, high),
    side,
  )
}

fn fresh_pen(canvas: HTMLCanvasElement, pixels: Int) -> CanvasRenderingContext2D? {
  if pixels == 0 { return none }
  if canvas.width != pixels or canvas.height != pixels {
    canvas.width = pixels
    canvas.height = pixels
  }

  pen = try canvas.get_context("2d")
  zoom = F64(pixels) / canvas_size
  pen.set_transform(zoom, 0, 0, zoom, 0, 0)
  pen.clear_rect(0, 0, canvas_size, canvas_size)
  pen
}
