// Fits the stage to the canvas. On the stage, x is 0 at the palace's middle, and y runs downward.
import ../rules/world { Room, World }
import ./geometry { Point, mix, ramp }
import ./scenery { stage_height, stage_width }

// Most of a tall canvas's spare height goes to the sky. In a look that would be blank rice, so most
// goes to the floor.
const sky_share = 0.85
const floor_share_in_a_look = 0.8

// The canvas's size is in CSS pixels. `tilt` is how far the camera looks up, in the stage's units,
// and `least_width` and `least_height` are how much of the stage it has to show.
pub data Camera {
  width: F64,
  height: F64,
  tilt: F64 = 0.0,
  least_width: F64 = stage_width,
  least_height: F64 = stage_height,
}

// It looks up to keep some sky above the rice, and ducks to see underneath. If the window has
// shrunk during a look, it backs away to keep the whole crowd in the picture.
pub fn Camera.following(self, world: World) -> Camera {
  depth = if world.game.is_buried() { world.room.depth } else { 0.0 }
  level = Camera {
    ..self,
    least_width: mix(stage_width, 2.0 * world.room.reach, world.lift()),
    least_height: stage_height + world.lift() * depth / floor_share_in_a_look,
  }

  up = max(300.0 + level.top(), 0.0) * ramp(world.fullness(), 26.0, 32.0)
  down = if world.game.is_buried() {
    level.bottom() - stage_height - level.room().depth
  } else {
    0.0
  }

  Camera { ..level, tilt: mix(up, down, world.lift()) }
}

pub fn Camera.scale(self) -> F64 { min(@width / @least_width, @height / @least_height) }

fn Camera.spare_height(self) -> F64 { @height / @scale() - stage_height }

pub fn Camera.room(self) -> Room {
  Room { reach: @reach(), depth: floor_share_in_a_look * @spare_height() }
}

// The stage shows from `-reach` to `reach`.
pub fn Camera.reach(self) -> F64 { @width / @scale() / 2.0 }

pub fn Camera.top(self) -> F64 { -sky_share * @spare_height() - @tilt }

pub fn Camera.bottom(self) -> F64 { @top() + @height / @scale() }

// The point of the stage that shows at a pixel of the canvas.
pub fn Camera.point_at(self, x: F64, y: F64) -> Point {
  Point(x / @scale() - @reach(), y / @scale() + @top())
}

test "the whole stage shows on any canvas" (width: u16, height: u16) {
  camera = Camera { width: F64(width) + 1.0, height: F64(height) + 1.0 }
  expect camera.reach() > 479.9 and camera.top() < 0.1 and camera.bottom() > 859.9
}
