// How long the rice stays in the air. Times are in whole milliseconds, so that they can be proved.
import ./grains { Square }

// The rice covers the horizon once this square is filled, at the end of the board's first half.
pub const burial_square = 32

pub const hardest_pull = 100

// How far the board is pulled, as a percentage of the farthest that it will go.
pub type Pull = Int where 0 <= it <= hardest_pull

// One throw of the rice. `square` is the last square that was filled when it left the board.
pub data Flight { square: Square, pull: Pull, elapsed: Size = 0 }

// Weight stops slowing the flight at the burial. From then on only the pull sets its length, so a
// gentle pull on a late square can't outlast a harder one on an earlier square.
fn Flight.heft(self) -> Int { min(@square, burial_square) }

// The way up takes this long, and so does the way down.
pub fn Flight.rise_time(self) -> Int { 240 + 13 * @heft() }

// How long the rice hangs overhead. Once the palace is buried, this is the look.
pub fn Flight.hang_time(self) -> Int {
  if @square >= burial_square { return 500 + 36 * @pull }
  40 + (2 + @square / 3) * @pull
}

pub fn Flight.duration(self) -> Int { 2 * @rise_time() + @hang_time() }

// The rice splits as it reaches the top of its arc.
pub fn Flight.has_split(self) -> Bool { @elapsed >= @rise_time() }

pub fn Flight.is_falling(self) -> Bool { @elapsed > @rise_time() + @hang_time() }

pub proof fn a_harder_pull_buys_a_longer_look(gentle: Flight, hard: Flight) {
  require gentle.pull < hard.pull
  require hard.square >= gentle.square or hard.square >= burial_square
  claim hard.hang_time() > gentle.hang_time()
  claim hard.duration() > gentle.duration()
}

// No look is too short to notice, and no throw keeps the player waiting for long.
pub proof fn flights_are_bearable(flight: Flight) {
  claim if flight.square >= 32 { flight.hang_time() >= 500 }
  claim flight.duration() <= 6000
}

// How far along its arc the rice is, from 0 on the board to 1 at the top.
pub fn Flight.lift(self) -> F64 {
  // It's at the top for the whole of the hang time, and at no other.
  claim if @rise_time() <= @elapsed <= @rise_time() + @hang_time() { result == 1.0 }
  claim if @elapsed < @rise_time() or @rise_time() + @hang_time() < @elapsed { result < 1.0 }

  from_board = min(@elapsed, @duration() - @elapsed)
  to_top = 1.0 - min(F64(from_board) / F64(@rise_time()), 1.0)
  1.0 - to_top * to_top
}

// How far the halves have gone to their new places, from 0 at the split to 1 at the landing.
pub fn Flight.parting(self) -> F64 {
  F64(max(@elapsed - @rise_time(), 0)) / F64(@duration() - @rise_time())
}
