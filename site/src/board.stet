// The canvas.
import browser
import ./picture/map { MapPicture }
import ./picture/space { canvas_size }
import ./play

live picture = MapPicture { yard: play.yard, plan: play.game.plan }

pub view Board() {
  var canvas: HTMLCanvasElement? = none
  var pixels = 0

  // The canvas has as many pixels as the screen gives it, so that its lines are sharp.
  fn watch(element: HTMLCanvasElement) {
    @canvas = element
    ResizeObserver(_ => {
      @pixels = (F64(element.client_width) * window.device_pixel_ratio).to_int_clamped(0, 2400)
    }).observe(element)
  }

  task paint {
    restart on @picture, @pixels

    if @canvas is some(canvas) and fresh_pen(canvas, @pixels) is some(pen) { @picture.draw(pen) }
  }

  <canvas id="board" role="img" aria-label="Map of the yard" on.mount={watch(element)}></canvas>
}

fn fresh_pen(canvas: HTMLCanvasElement, pixels: Int) -> CanvasRenderingContext2D? {
  if pixels == 0 { return none }
  if canvas.width != pixels or canvas.height != pixels {
    canvas.width = pixels
    canvas.height = pixels
  }

  pen = try canvas.get_context("2d")
  zoom = F64(pixels) / canvas_size
  pen.set_transform(zoom, 0, 0, zoom, 0, 0)
  pen.clear_rect(0, 0, canvas_size, canvas_size)
  pen
}
