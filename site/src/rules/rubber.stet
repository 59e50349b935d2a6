// How the board is moving. Like its springs, it only affects how things look.
import ./grains { Square }
import ./hand { Hand }
import ./spring { Spring, full_stretch, stretch }

// How far to one side a hand can take the board, in the stage's units.
const widest_sway = 110.0

// `bounce` runs downward, and `sway` to the right.
pub data Rubber { bounce: Spring = Spring {}, sway: Spring = Spring {} }

// Follows the hand, or wobbles if nothing holds it.
pub fn Rubber.advance(edit self, hand: Hand, square: Square, milliseconds: Int) {
  if hand is :empty {
    @bounce.wobble(square, milliseconds)
    @sway.wobble(square, milliseconds)
  } else {
    @bounce.follow(stretch(square, hand.pull()), milliseconds)
    @sway.follow(widest_sway * hand.lean(), milliseconds)
  }

  @bounce.stop_at(F64(full_stretch(square)))
}
