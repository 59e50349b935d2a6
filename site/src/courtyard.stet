// The canvas, and the loop that keeps it moving.
import browser
import ./drawing/scene
import ./grip
import ./play
import ./pointer
import ./session
import ./stage/camera { Camera }

// A hidden tab gets no frames. Limiting the gap keeps a look from running out while nobody's there.
const longest_frame = 250

// Some browsers refuse a canvas that has more pixels than this on a side.
const longest_side = 8192

pub view Courtyard() {
  <canvas
    id="courtyard"
    tabindex="-1"
    role="img"
    aria-label="An elastic chessboard hangs across a palace courtyard."
    class.held={session.world.hand is not :empty}
    on.pointerdown={pointer.grab(event)}
    on.pointermove={pointer.drag(event)}
    on.pointerup={pointer.lift(event)}
    on.pointercancel={grip.lose()}
    on.mount={await animate(element)}
  ></canvas>
}

fn animate(canvas: HTMLCanvasElement) {
  context = canvas.get_context("2d") else return
  var last_frame = (await Window.next_frame()).round()
  loop {
    camera = fit(canvas)
    session.fit_crowd(camera.room())
    scene.draw(context, camera, play.shown_world(), session.guests)
    now = (await Window.next_frame()).round()
    play.run_frame(u16((now - last_frame).to_int_clamped(0, longest_frame)))
    last_frame = now
  }
}

// Gives the canvas as many pixels as it covers. More than two to a CSS pixel would only cost time.
fn fit(canvas: HTMLCanvasElement) -> Camera {
  (width, height) = (F64(max(canvas.client_width, 1)), F64(max(canvas.client_height, 1)))
  density = min(min(window.device_pixel_ratio, 2.0), F64(longest_side) / max(width, height))
  columns = (width * density).ceil().to_int_clamped(1, longest_side)
  rows = (height * density).ceil().to_int_clamped(1, longest_side)
  if canvas.width != columns { canvas.width = columns }
  if canvas.height != rows { canvas.height = rows }
  Camera { width, height }
}
