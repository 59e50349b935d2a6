// Fits the stage to the canvas. On the stage, x is 0 at the palace's middle, and y runs downward.
import ../rules/world { World }
import ./geometry { mix, ramp }

// This much of the stage always shows. A canvas of another shape shows more around it.
const stage_width = 960.0
const stage_height = 860.0

// The canvas's size is in CSS pixels. `tilt` is how far the camera looks up, in the stage's units,
// and `least_width` is how much of the stage it has to show.
pub data Camera { width: F64, height: F64, tilt: F64 = 0.0, least_width: F64 = stage_width }

// It looks up to keep some sky above the rice, and ducks to see underneath. If the window has
// narrowed during a look, it backs away to keep the whole crowd in the picture.
pub fn Camera.following(self, world: World) -> Camera {
  level = Camera { ..self, least_width: mix(stage_width, 2.0 * world.crowd_reach, world.lift()) }
  full_tilt = max(300.0 + level.top(), 0.0)
  Camera { ..level, tilt: full_tilt * ramp(world.fullness(), 26.0, 32.0) * (1.0 - world.lift()) }
}

pub fn Camera.scale(self) -> F64 { min(@width / @least_width, @height / stage_height) }

// The stage shows from `-reach` to `reach`.
pub fn Camera.reach(self) -> F64 { @width / @scale() / 2.0 }

// Most of a tall canvas's spare room goes to the sky.
pub fn Camera.top(self) -> F64 { -0.85 * (@height / @scale() - stage_height) - @tilt }

pub fn Camera.bottom(self) -> F64 { @top() + @height / @scale() }

test "the whole stage shows on any canvas" (width: u16, height: u16) {
  camera = Camera { width: F64(width) + 1.0, height: F64(height) + 1.0 }
  expect camera.reach() > 479.9 and camera.top() < 0.1 and camera.bottom() > 859.9
}
