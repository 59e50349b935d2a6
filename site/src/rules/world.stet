// The game, together with the hand on the board and the board's own motion.
import ./court { Courtier }
import ./flight { Flight }
import ./game { Game }
import ./hand { Hand }
import ./rubber { Rubber }
import ./spring { full_stretch, stretch }

pub type Happening = split | landing

// How far the crowd may spread, in the stage's units. `reach` is to each side of the palace, and
// `depth` is the extra floor that a tall window has in front of the stage.
pub data Room { reach: F64 = 480.0, depth: F64 = 0.0 }

// How many milliseconds a bow takes.
pub const bow_time = 800

pub data Bow { courtier: Courtier, elapsed: Size = 0 }

// The court hops just after a landing. Until the first, it counts as this many seconds ago, which
// is long enough for every hop to be over.
const long_ago = 60.0

// Other files can't write these fields, so the claims here cover all that can happen to a world.
pub type World {
  pub readonly game: Game,
  pub readonly hand: Hand = :empty,
  pub readonly board: Rubber = Rubber {},
  pub readonly seconds: F64 = 0.0,
  pub readonly seconds_since_landing: F64 = long_ago,
  pub readonly room: Room = Room {},
  pub readonly bows: List<Bow> = [],

  // Where the hand alone has taken the board since it took hold, with no knock or wobble.
  calm_board: Rubber = Rubber {},
}
  // The board never sinks past its full stretch. Any lower, it would hang over those on the roofs.
  claim @board.bounce.offset <= F64(full_stretch(@game.filled()))
  claim @calm_board.bounce.offset <= F64(full_stretch(@game.filled()))
  // Whoever bows is upright again within a second.
  claim every bow in @bows { bow.elapsed < 1000 }

pub fn World.new(throws: Size = 0) -> World {
  claim result.game.throws == throws and result.game.flight is none and result.hand is :empty
  claim result.bows.is_empty()

  World { game: Game(throws: throws) }
}

// Takes hold of the board, moves it or drops it. None of those throws anything.
pub fn World.set_hand(edit self, hand: Hand) {
  claim identical(self, World { ..old self, hand, calm_board: @calm_board })

  // With less motion, a hand always finds the board at rest.
  claim if old @hand is :empty { @calmed().board == Rubber {} }

  if @hand is :empty { @calm_board = Rubber {} }
  @hand = hand
}

// Any bow that's under way plays out, so that nobody snaps upright.
pub fn World.begin_bow(edit self, courtier: Courtier) {
  claim identical(self, World { ..old self, bows: @bows })
  claim @bows == old @bows + [Bow { courtier }]

  @bows.push(Bow { courtier })
}

// Spreads the crowd to suit the window. That moves the courtiers, so it has to wait out a look.
pub fn World.fit_crowd(edit self, room: Room) {
  claim if @game.is_buried() and not @game.is_hidden() {
    identical(self, old self)
  } else {
    identical(self, World { ..old self, room })
  }

  if not @game.is_look() { @room = room }
}

// Empties the hand, and returns whether that threw the rice.
pub fn World.let_go(edit self) -> Bool {
  spec pull = (old @hand).pull()
  claim result == (old @game.flight is none and pull >= 5)
  claim if result { @game.flight == Flight { square: old @game.filled(), pull } }
  claim if not result { @game == old @game }
  claim @hand is :empty
  claim @bows == old @bows

  // Letting go never adds a grain or moves a courtier.
  claim @game.counted() == old @game.counted() and @game.round() == old @game.round()
  claim identical(@room, old @room)

  was_thrown = @game.let_go(@hand.pull())

  // A mere poke still shakes the board, to show that it's rubber.
  if not was_thrown { @board.bounce.knock(@game.filled(), 14.0) }
  @hand = :empty
  was_thrown
}

pub fn World.advance(edit self, milliseconds: u16) -> Happening? {
  spec before = old @game

  // The count never goes back, skips a square or changes unannounced.
  claim before.counted() <= @game.counted() <= before.counted() + 1
  claim if result is none { @game.counted() == before.counted() }

  // The courtiers move only while they're hidden, and they do so after every look.
  claim if @game.round() != before.round() { @game.is_hidden() }
  claim if @game.is_hidden() and not before.is_hidden() { @game.round() == before.round() + 1 }
  claim identical(@room, old @room)

  // Time throws nothing. A flight lasts for exactly its duration, whatever the hand is doing.
  claim match before.flight {
    none => @game == before and result is none
    some(current) if current.elapsed + milliseconds < current.duration() => @game.throws
        == before.throws
      and result != :landing
      and @game.flight == Flight { ..current, elapsed: current.elapsed + milliseconds }
    some(_) => @game.throws == before.throws + 1 and @game.flight is none and result == :landing
  }

  // A held key winds up by just the time that has passed, and any other hand stays as it is.
  claim match old @hand {
    :pressing(held) => @hand is :pressing(longer) and longer == held + milliseconds
    else => identical(@hand, old @hand)
  }

  // Time makes nobody bow, and every bow keeps pace with it.
  claim every bow in @bows {
    any earlier in old @bows {
      earlier.courtier == bow.courtier and earlier.elapsed + milliseconds == bow.elapsed
    }
  }

  @advance_bows(milliseconds)
  @advance_clocks(milliseconds)
  @hand.wind_up(milliseconds)
  @advance_board(milliseconds)
  @advance_flight(milliseconds)
}

fn World.advance_bows(edit self, milliseconds: u16) {
  @bows = @bows
    .filter(it => it.elapsed + milliseconds < bow_time)
    .map(it => Bow { ..it, elapsed: it.elapsed + milliseconds })
}

fn World.advance_clocks(edit self, milliseconds: u16) {
  @seconds += F64(milliseconds) / 1000.0
  @seconds_since_landing += F64(milliseconds) / 1000.0
}

fn World.advance_board(edit self, milliseconds: u16) {
  @board.advance(@hand, @game.filled(), milliseconds)
  if @hand is not :empty { @calm_board.advance(@hand, @game.filled(), milliseconds) }
}

fn World.advance_flight(edit self, milliseconds: u16) -> Happening? {
  had_split = (try @game.flight).has_split()
  @game.advance(milliseconds)
  if @game.flight is some(flight) {
    return if flight.has_split() and not had_split { :split } else { none }
  }

  @seconds_since_landing = 0.0
  @board.bounce.knock(@game.filled(), stretch(@game.filled(), 30) - 22.0)
  :landing
}

// How far along its arc the rice is, from 0 on the board to 1 at the top.
pub fn World.lift(self) -> F64 { @game.flight?.lift() else 0.0 }

// How many squares' worth of rice to draw. It grows smoothly between a split and its landing.
pub fn World.fullness(self) -> F64 {
  F64(@game.filled()) + F64(@game.counted() - @game.filled()) * (@game.flight?.parting() else 0.0)
}

// The same world without its hops, its bows, its wobble or its drifting sky. The rice still flies.
pub fn World.calmed(self) -> World {
  claim result.game == @game and identical(result.room, @room)
  claim result.seconds == 0.0 and result.seconds_since_landing == 60.0 and result.bows.is_empty()
  claim if @hand is :empty {
    result.board.bounce.offset == 0.0 and result.board.sway.offset == 0.0
  }

  still = World { game: @game, room: @room }
  if @hand is :empty { return still }
  World { ..still, hand: @hand, board: @calm_board }
}
