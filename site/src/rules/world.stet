// The game, together with the hand on the board and the board's own motion.
import ./game { Game }
import ./hand { Hand }
import ./spring { Spring, stretch }

pub type Happening = split | landing

pub data World {
  game: Game,
  hand: Hand = :empty,
  bounce: Spring = Spring {},
  sway: Spring = Spring {},
  seconds: F64 = 0.0,
  seconds_since_landing: F64 = 60.0,
}

// Empties the hand, and returns whether that threw the rice.
pub fn World.let_go(edit self) -> Bool {
  was_thrown = @game.let_go(@hand.pull())

  // A mere poke still shakes the board, to show that it's rubber.
  if not was_thrown { @bounce.knock(@game.filled(), 14.0) }
  @hand = :empty
  was_thrown
}

pub fn World.advance(edit self, milliseconds: u16) -> Happening? {
  @seconds += F64(milliseconds) / 1000.0
  @seconds_since_landing += F64(milliseconds) / 1000.0
  if @hand is :pressing(held) { @hand = :pressing(held + milliseconds) }
  @move_board(milliseconds)

  had_split = (try @game.flight).has_split()
  @game.advance(milliseconds)
  if @game.flight is some(flight) {
    return if flight.has_split() and not had_split { :split } else { none }
  }

  @seconds_since_landing = 0.0
  @bounce.knock(@game.filled(), stretch(@game.filled(), 30) - 22.0)
  :landing
}

fn World.move_board(edit self, milliseconds: Int) {
  square = @game.filled()
  if @hand is :empty {
    @bounce.wobble(square, milliseconds)
    @sway.wobble(square, milliseconds)
  } else {
    @bounce.follow(stretch(square, @hand.pull()), milliseconds)
    @sway.follow(110.0 * @hand.lean(), milliseconds)
  }
}

// How far along its arc the rice is, from 0 on the board to 1 at the top.
pub fn World.lift(self) -> F64 { @game.flight?.lift() else 0.0 }

// How many squares' worth of rice to draw. It grows smoothly between a split and its landing.
pub fn World.fullness(self) -> F64 {
  F64(@game.filled()) + F64(@game.counted() - @game.filled()) * (@game.flight?.parting() else 0.0)
}

// The same world without its hops, its wobble or its drifting sky. The rice still flies.
pub fn World.calmed(self) -> World {
  if @hand is :empty { return World { game: @game } }
  World { game: @game, hand: @hand, bounce: @bounce, sway: @sway }
}
