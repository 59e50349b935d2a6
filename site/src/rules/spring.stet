// The board's rubber. It only affects how things look, and never the count or the flight.
import math { tau }
import ./flight { Pull, hardest_pull }
import ./grains { Square }

// How far the hardest pull stretches the board, in the stage's units.
pub fn full_stretch(square: Square) -> Int { 100 + 3 * square }

// How many milliseconds one wobble takes.
pub fn wobble_time(square: Square) -> Int { 170 + 22 * square }

pub proof fn weight_deepens_the_stretch_and_slows_the_wobble(light: Square, heavy: Square) {
  require light < heavy
  claim full_stretch(heavy) > full_stretch(light) and wobble_time(heavy) > wobble_time(light)
}

pub fn stretch(square: Square, pull: Pull) -> F64 {
  F64(full_stretch(square) * pull) / F64(hardest_pull)
}

pub data Spring { offset: F64 = 0.0, speed: F64 = 0.0 }

// Keeps up with a hand, without overshooting.
pub fn Spring.follow(edit self, target: F64, milliseconds: Int) {
  @move(target, milliseconds, period: 110, damping: 1.0)
}

pub fn Spring.wobble(edit self, square: Square, milliseconds: Int) {
  @move(0.0, milliseconds, period: wobble_time(square), damping: 0.12)
}

// Sets it moving fast enough to dip by about `depth`.
pub fn Spring.knock(edit self, square: Square, depth: F64) {
  @speed += depth * tau / F64(wobble_time(square))
}

// The rubber has no give past `depth`, however fast it gets there.
pub fn Spring.stop_at(edit self, depth: F64) {
  if @offset <= depth { return }
  @offset = depth
  @speed = min(@speed, 0.0)
}

// Steps of one millisecond make the motion the same at every frame rate.
fn Spring.move(edit self, target: F64, milliseconds: Int, period: Int, damping: F64) {
  rate = tau / F64(period)
  for _ in 0..milliseconds {
    @speed += rate * rate * (target - @offset) - 2.0 * damping * rate * @speed
    @offset += @speed
  }
}
