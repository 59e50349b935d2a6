fn time_to_swing_back(square: Square) -> Int {
  var spring = Spring { offset: stretch(square, 100) }, elapsed = 0
  while spring.offset > 0.0 {
    spring.wobble(square, 1)
    elapsed += 1
  }

  elapsed
}

test "the board swings back more slowly with every square" {
  for square in 2..=64 {
    expect time_to_swing_back(square) > time_to_swing_back(square - 1)
  }
}

test "even the heaviest wobble dies away" {
  var spring = Spring { offset: stretch(64, 100) }
  spring.wobble(64, 15_000)
  expect spring.offset.abs() < 1.0
}
