// The whole game is a count of the throws that have landed, and perhaps one more that's in the air.
import ./court { Round, waking_round }
import ./flight { Flight, Pull, burial_square }
import ./grains { Square, last_square }

// A pull that's gentler than this only shakes the board.
pub const gentlest_throw = 5

pub type Game { pub readonly throws: Size, pub readonly flight: Flight? = none }
  // The rice in the air is the rice that was on the board, and it's never overdue.
  claim if @flight is some(current) {
    current.square == @filled() and current.elapsed < current.duration()
  }

pub fn Game.new(throws: Size = 0) -> Game { Game { throws } }

// The last square that has rice lying on it.
pub fn Game.filled(self) -> Square { min(@throws + 1, last_square) }

fn Game.has_split(self) -> Bool { @flight is some(current) and current.has_split() }

// The last square that the count includes. The count jumps when the grains are seen to split.
pub fn Game.counted(self) -> Square {
  if @has_split() { min(@filled() + 1, last_square) } else { @filled() }
}

// A throw has been seen once it splits, since that's when the count jumps and the look begins.
pub fn Game.throws_seen(self) -> Int {
  if @has_split() { @throws + 1 } else { @throws }
}

pub fn Game.is_buried(self) -> Bool { @filled() >= burial_square }

pub fn Game.is_hidden(self) -> Bool { @is_buried() and @flight is none }

pub fn Game.is_look(self) -> Bool { @is_buried() and @flight is not none }

pub fn Game.is_time_to_meet(self) -> Bool {
  @is_buried() and @flight is some(current) and current.has_split() and not current.is_falling()
}

// The courtiers' places depend on this alone. Their first move follows the throw that buries them.
pub fn Game.round(self) -> Round {
  claim (result > 0) == @is_buried()
  claim (result >= waking_round) == (@filled() == last_square)

  max(@throws + 2 - burial_square, 0)
}

// The other claims are worded with these questions, so this says what each of them means.
pub proof fn the_game_is_its_throws(game: Game) {
  claim game.filled() == min(game.throws + 1, 64)
  claim game.counted() == match game.flight {
    some(current) if current.elapsed >= current.rise_time() => min(game.throws + 2, 64)
    else => game.filled()
  }

  claim game.is_buried() == (game.throws >= 31)
  claim game.is_hidden() == (game.throws >= 31 and game.flight is none)
  claim game.is_look() == (game.throws >= 31 and game.flight is not none)
  claim game.round() == max(game.throws - 30, 0)
}

pub fn Game.is_giant_awake(self) -> Bool { @round() >= waking_round }

// This is true from the first sight of the giant awake.
pub fn Game.is_grain_offered(self) -> Bool {
  // Taking it starts over with no question, so it's never offered to a game that isn't finished.
  claim if result { @throws >= 63 }
  claim result == (@throws >= 64 or (@throws == 63 and @flight is some(last) and last.has_split()))

  @round() > waking_round or (@is_giant_awake() and @has_split())
}

// Lets go of the board, and returns whether that threw the rice.
pub fn Game.let_go(edit self, pull: Pull) -> Bool {
  claim result == (old @flight is none and pull >= 5)
  claim if result { @flight == Flight { square: @filled(), pull } }
  claim if not result { identical(self, old self) }
  claim @throws == old @throws

  if @flight is not none or pull < gentlest_throw { return false }
  @flight = Flight { square: @filled(), pull }
  true
}

pub fn Game.advance(edit self, milliseconds: u16) {
  // The courtiers move only while they're hidden, and they do so after every look.
  claim if @round() != old @round() { @is_hidden() }
  claim if @is_hidden() and not old @is_hidden() { @round() == old @round() + 1 }

  // A flight lasts for exactly its duration, and then counts as one throw.
  claim match old @flight {
    none => identical(self, old self)
    some(before) if before.elapsed + milliseconds < before.duration() => @throws == old @throws
      and @flight == Flight { ..before, elapsed: before.elapsed + milliseconds }
    some(_) => @throws == old @throws + 1 and @flight is none
  }

  // The count never goes back, and never skips a square.
  claim old @counted() <= @counted() <= old @counted() + 1

  current = @flight else return
  elapsed = current.elapsed + milliseconds
  if elapsed < current.duration() {
    @flight = Flight { ..current, elapsed }
  } else {
    @flight = none
    @throws += 1
  }
}
