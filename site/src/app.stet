import browser
import ./drawing/scene
import ./stage/camera { Camera }

view Page() {
  <main>
    <canvas role="img" aria-label="A palace courtyard" on.mount={await animate(element)}></canvas>
  </main>
}

fn animate(canvas: HTMLCanvasElement) {
  context = canvas.get_context("2d") else return
  loop {
    scene.draw(context, fit(canvas))
    _ = await Window.next_frame()
  }
}

// Gives the canvas as many pixels as it covers. More than two to a CSS pixel would only cost time.
fn fit(canvas: HTMLCanvasElement) -> Camera {
  (width, height) = (F64(max(canvas.client_width, 1)), F64(max(canvas.client_height, 1)))
  density = min(window.device_pixel_ratio, 2.0)
  columns = (width * density).ceil().to_int_clamped(1, 8192)
  rows = (height * density).ceil().to_int_clamped(1, 8192)
  if canvas.width != columns { canvas.width = columns }
  if canvas.height != rows { canvas.height = rows }
  Camera { width, height }
}
