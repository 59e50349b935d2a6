test "the count jumps at the top of the arc, and the square is filled at the landing" {
  var game = Game()
  expect game.let_go(100)
  game.advance(252)
  expect (game.counted(), game.filled()) == (1, 1)
  game.advance(1)
  expect (game.counted(), game.filled()) == (2, 1)
  game.advance(493)
  expect (game.counted(), game.filled()) == (2, 2)
}

test "the thirty-first throw buries the palace" {
  expect not Game(throws: 30).is_buried() and Game(throws: 30).round() == 0
  expect Game(throws: 31).is_hidden() and Game(throws: 31).round() == 1
}

test "a full board can still be thrown, and gains nothing" {
  var game = Game(throws: 63)
  expect game.let_go(50)
  game.advance(1000)
  expect game.counted() == 64 and not game.is_hidden()
  game.advance(5000)
  expect game.counted() == 64 and game.is_hidden()
}
