// The shape of the rubber board.
import ../rules/world { World }
import ./geometry { Point, mix, ramp }

// `sag` and `lean` say how far the board's middle has gone down and to the right.
// A heavy throw carries the board up too, and `hoisted` runs from 0 to 1 as it does.
pub data Sheet { sag: F64, lean: F64, hoisted: F64 = 0.0 }

pub fn Sheet.new(world: World) -> Sheet {
  load = 50.0 * ramp(world.fullness(), 4.0, 26.0) * (1.0 - world.lift())
  hoisted = ramp(world.fullness(), 19.0, 27.0) * world.lift()
  freedom = 1.0 - 0.8 * hoisted
  Sheet {
    sag: 14.0 + load + freedom * world.board.bounce.offset,
    lean: freedom * world.board.sway.offset,
    hoisted,
  }
}

// A point on the board. `file` runs from 0 at the left to 8, and `rank` from 0 at the front to 8.
pub fn Sheet.point(self, file: F64, rank: F64) -> Point {
  (across, back) = (file / 4.0 - 1.0, rank / 8.0)
  give = (1.0 - 0.66 * across * across) * mix(1.0, 0.72, back)
  half_width = mix(352.0, 268.0, back) - 0.1 * @sag.abs()
  Point(
    across * half_width + @lean * give,
    mix(520.0, 328.0, back) + @sag * give - 400.0 * @hoisted,
  )
}

pub fn Sheet.ring(self) -> Point { @point(4.0, 0.0).moved(0.0, 56.0) }
