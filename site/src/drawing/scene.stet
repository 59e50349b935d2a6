// Draws one frame, from the back of the stage to the front.
import browser
import ../rules/world { World }
import ../stage/camera { Camera }
import ../stage/crowd
import ../stage/geometry { mix, ramp }
import ../stage/heaps
import ../stage/sheet { Sheet }
import ./board
import ./courtiers
import ./palace
import ./pen { Pen }
import ./rice

pub fn draw(context: CanvasRenderingContext2D, camera: Camera, world: World) {
  zoom = camera.scale() * F64(context.canvas.width) / camera.width
  context.set_transform(zoom, 0, 0, zoom, zoom * camera.reach(), -zoom * camera.top())
  pen = Pen(context, 0.0)
  sheet = sheet_of(world)
  palace.draw(pen, camera)
  for figure in crowd.figures(world, camera.reach()) { courtiers.draw(pen, figure) }
  board.draw(pen, sheet)
  draw_heaps(pen, sheet, world)
  board.draw_ring(pen, sheet.ring(), world.hand.pull())
  if world.game.throws == 0 and world.game.flight is none {
    board.draw_hint(pen, sheet.ring(), world.seconds)
  }
}

fn sheet_of(world: World) -> Sheet {
  load = 50.0 * ramp(world.fullness(), 4.0, 26.0) * (1.0 - world.lift())
  Sheet { sag: 14.0 + load + world.bounce.offset, lean: world.sway.offset }
}

// The first few grains are drawn large, so that they can be followed by eye.
fn draw_heaps(pen: Pen, sheet: Sheet, world: World) {
  size = mix(12.0, 7.0, ramp(world.fullness(), 1.0, 9.0))
  for helping in heaps.helpings(sheet, world.game.filled(), world.game.flight) {
    rice.draw_helping(pen, helping, size)
  }
}
