// What has hold of the board, and how hard it's pulling.
import ./flight { Pull, hardest_pull }

// A key reaches the hardest pull when it has been held for this many milliseconds.
const key_wind_up = 1100

// Even a tap on a key throws the rice.
const key_tap_pull = 12

// A drag's `across` is a share of the distance that makes the hardest pull.
pub type Hand = empty | dragging(pull: Pull, across: F64) | pressing(milliseconds: Size)

// A pointer that has moved by this many pixels, on a canvas of this height.
pub fn Hand.dragged(down: Int, across: F64, height: Size) -> Hand {
  full_drag = (3 * height / 10).clamp(80, 200)
  nearest_pull = (hardest_pull * down.clamp(0, full_drag) + full_drag / 2) / full_drag
  :dragging(nearest_pull, across / F64(full_drag))
}

pub fn Hand.pull(self) -> Pull {
  match self {
    :empty => 0
    :dragging(pull, _) => pull
    :pressing(held) =>
      key_tap_pull + (hardest_pull - key_tap_pull) * min(held, key_wind_up) / key_wind_up
  }
}

// A held key pulls harder as time passes.
pub fn Hand.wind_up(edit self, milliseconds: u16) {
  if self is :pressing(held) { self = :pressing(held + milliseconds) }
}

// How far it's pulling to the right, from -1 to 1.
pub fn Hand.lean(self) -> F64 {
  if self is :dragging(_, across) { across.tanh() } else { 0.0 }
}

pub proof fn a_longer_drag_pulls_harder(short: Int, long: Int, across: (F64, F64), height: Size) {
  require short <= long

  spec gentle = Hand.dragged(short, across.0, height).pull()
  spec hard = Hand.dragged(long, across.1, height).pull()
  claim gentle <= hard
  claim if short >= 0 and long >= short + 2 { gentle < hard or gentle == 100 }
  claim if short <= 0 { gentle == 0 }
  claim if short < 80 { gentle < 100 }
  claim if long >= 200 { hard == 100 }
}

pub proof fn a_longer_hold_pulls_harder(short: Size, long: Size) {
  require short <= long

  spec gentle = Hand.pressing(short).pull()
  spec hard = Hand.pressing(long).pull()
  claim gentle <= hard
  claim if long >= short + 13 { gentle < hard or gentle == 100 }
  claim (hard == 100) == (long >= 1100)
}

expect [-60, 9, 100, 200, 800].map(down => Hand.dragged(down, 0.0, 860).pull())
  == [0, 5, 50, 100, 100]

expect [100, 400, 860].map(height => Hand.dragged(60, 0.0, height).pull()) == [75, 50, 30]
expect [0, 550, 1100, 9000].map(held => Hand.pressing(held).pull()) == [12, 56, 100, 100]
