// What has hold of the board, and how hard it's pulling.
import ./flight { Pull, hardest_pull }

// A key reaches the hardest pull when it has been held for this many milliseconds.
const key_wind_up = 1100

// Even a tap on a key throws the rice.
const key_tap_pull = 12

// A drag's `down` and `across` are shares of the distance that makes the hardest pull.
pub type Hand = empty | dragging(down: F64, across: F64) | pressing(milliseconds: Size)

pub fn Hand.pull(self) -> Pull {
  match self {
    :empty => 0
    :dragging(down, _) => (down * F64(hardest_pull)).round().to_int_clamped(0, hardest_pull)
    :pressing(held) =>
      key_tap_pull + (hardest_pull - key_tap_pull) * min(held, key_wind_up) / key_wind_up
  }
}

// How far it's pulling to the right, from -1 to 1.
pub fn Hand.lean(self) -> F64 {
  if self is :dragging(_, across) { across.tanh() } else { 0.0 }
}

expect [-0.3, 0.5, 1.0, 4.0].map(down => Hand.dragging(down, 0.0).pull()) == [0, 50, 100, 100]
expect [0, 550, 1100, 9000].map(held => Hand.pressing(held).pull()) == [12, 56, 100, 100]
