// The count of the rice. It's kept in whole numbers, since a float would go wrong at square 54.

pub const last_square = 64

pub type Square = Int where 1 <= it <= last_square

// The grains on this square alone.
pub fn on_square(square: Square) -> u64 { u64(1) << (square - 1) }

// The grains on this square and on all of those before it.
pub fn total(square: Square) -> u64 { u64.max_value() >> (last_square - square) }

pub proof fn the_count_is_exact(square: Square) {
  claim on_square(1) == 1 and total(1) == 1
  claim if square > 1 { on_square(square) == 2 * on_square(square - 1) }
  claim if square > 1 { total(square) == total(square - 1) + on_square(square) }
  claim total(64) == 18_446_744_073_709_551_615
}

// The large number under the picture.
pub fn written_total(square: Square) -> Text {
  claim result == decimal_with_commas((1 << square) - 1)

  in_full(total(square))
}

// The smaller line that goes with it.
pub fn written_square(square: Square) -> Text {
  claim result == "Square {square} of 64 holds " + decimal_with_commas(1 << (square - 1))

  "Square {square} of {last_square} holds {in_full(on_square(square))}"
}

// Writes every digit of a count, in groups of three.
fn in_full(count: u64) -> Text {
  claim result == decimal_with_commas(count)

  if count < 1000 { return "{count}" }
  "{in_full(count / 1000)},{(count % 1000).zero_pad(3)}"
}
