// Draws one frame, from the back of the stage to the front.
import browser
import ../stage/camera { Camera }
import ./palace
import ./pen { Pen }

pub fn draw(context: CanvasRenderingContext2D, camera: Camera) {
  zoom = camera.scale() * F64(context.canvas.width) / camera.width
  context.set_transform(zoom, 0, 0, zoom, zoom * camera.reach(), -zoom * camera.top())
  palace.draw(Pen(context, 0.0), camera)
}
