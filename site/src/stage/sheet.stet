// The shape of the rubber board.
import ./geometry { Point, mix }

// `sag` and `lean` say how far the board's middle has gone down and to the right.
pub data Sheet { sag: F64, lean: F64 }

// A point on the board. `file` runs from 0 at the left to 8, and `rank` from 0 at the front to 8.
pub fn Sheet.point(self, file: F64, rank: F64) -> Point {
  (across, back) = (file / 4.0 - 1.0, rank / 8.0)
  give = (1.0 - 0.66 * across * across) * mix(1.0, 0.72, back)
  half_width = mix(352.0, 268.0, back) - 0.1 * @sag.abs()
  Point(across * half_width + @lean * give, mix(520.0, 328.0, back) + @sag * give)
}

pub fn Sheet.ring(self) -> Point { @point(4.0, 0.0).moved(0.0, 56.0) }
