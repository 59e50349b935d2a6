test "the first twang is over in under a second, and a buried one takes over five" {
  expect Flight { square: 1, pull: 100 }.duration() == 746
  expect Flight { square: 40, pull: 100 }.duration() == 5412
}

test "the rice rises, stays up for the whole hang, and comes down" (square: Square, pull: Pull) {
  thrown = Flight { square, pull }
  arriving = Flight { ..thrown, elapsed: thrown.rise_time() }
  leaving = Flight { ..thrown, elapsed: thrown.rise_time() + thrown.hang_time() }
  landing = Flight { ..thrown, elapsed: thrown.duration() }

  expect [thrown, arriving, leaving, landing].map(it => it.lift()) == [0.0, 1.0, 1.0, 0.0]
  expect not thrown.has_split() and arriving.has_split()
  expect arriving.parting() == 0.0 and landing.parting() == 1.0
}
