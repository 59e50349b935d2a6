// The rice that has spilled off the board. It flies in one piece, like a tossed mattress.
import ../rules/world { World }
import ./camera { Camera }
import ./geometry { Point, mix, ramp }
import ./scenery { stage_height }

// The drift's level once each of these squares is filled. It begins below the stage, and then
// covers the floor, the stairs, the board, the roofs and the horizon.
const levels = [
  (13.0, 880.0), (19.0, 700.0), (22.0, 600.0), (26.0, 420.0), (29.0, 220.0), (32.0, 0.0),
]

// Where the drift's underside hangs, at the top of a throw.
pub const ceiling = 104.0

pub fn level(fullness: F64) -> F64 {
  var y = levels[0].1
  for i in 1..levels.size {
    y = mix(y, levels[i].1, ramp(fullness, levels[i - 1].0, levels[i].0))
  }

  y
}

// `crest` and `underside` are heights at its middle, and the crest is `droop` lower at the edges.
// `dent` is how far the board has dragged it out of shape, and `bottom` is where the picture ends.
pub data Drift {
  crest: F64,
  underside: F64,
  droop: F64,
  reach: F64,
  bottom: F64,
  lift: F64,
  dent: Point,
}

pub fn Drift.new(world: World, camera: Camera) -> Drift {
  (fullness, lift) = (world.fullness(), world.lift())
  ground = camera.bottom() + camera.tilt

  // A tall canvas shows more floor, which the first spill has to climb.
  extra_floor = (ground - stage_height) * ramp(fullness, 17.0, 13.0)
  grip = ramp(fullness, 20.0, 30.0) * (1.0 - 0.8 * lift)

  // It starts as a mound, flattens into a horizon, and at last curves like a planet.
  droop = 130.0 * ramp(fullness, 32.0, 20.0) + 210.0 * ramp(fullness, 42.0, 64.0)
  Drift {
    crest: level(fullness) + extra_floor - lift * (ground - ceiling),
    underside: mix(camera.bottom() + 2.0, ceiling, lift),
    droop,
    reach: camera.reach() + 2.0,
    bottom: camera.bottom(),
    lift,
    dent: Point(grip * world.board.sway.offset, grip * world.board.bounce.offset),
  }
}

// A point on the line of dunes that's `depth` below the crest.
pub fn Drift.surface(self, x: F64, depth: F64) -> Point {
  swell = 70.0 + 0.22 * depth
  dunes = (x / swell + depth / 47.0).sin() + 0.5 * (x / (0.43 * swell) + depth / 31.0).sin()
  sunk = @dent.y * @nearness(x) * mix(0.25, 1.0, ramp(depth, 0.0, 220.0))
  Point(x, @crest + depth + @droop * (x / @reach).powi(2) + (5.0 + 0.02 * depth) * dunes + sunk)
}

pub fn Drift.hem(self, x: F64) -> Point {
  scallops = 26.0 * (x / 62.0).sin().abs() + 46.0 * (x / @reach).powi(2) - 26.0
  Point(x, @underside + @lift * (scallops + @dent.y * @nearness(x)))
}

pub fn Drift.has_rice_at(self, x: F64) -> Bool { @surface(x, 0.0).y < @hem(x).y }

// The rice goes on below the picture, though it's drawn no farther. So all that's clear of it is
// what's above it, and what shows beneath it in a throw.
pub fn Drift.hides(self, point: Point) -> Bool {
  shows_beneath = @hem(point.x).y < point.y <= @bottom
  @surface(point.x, 0.0).y <= point.y and not shows_beneath
}

// This is 1 right above the hand, and fades to 0 on each side.
fn Drift.nearness(self, x: F64) -> F64 { 1.0 / (1.0 + ((x - @dent.x) / 260.0).powi(2)) }
