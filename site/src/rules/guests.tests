// The hardest throw from a buried square splits at 656 ms, and begins to fall after 4,756.
fn thrown(square: Int, milliseconds: u16) -> Game {
  var game = Game(throws: square - 1)
  expect game.let_go(100)
  game.advance(milliseconds)
  game
}

fn after_picking_everyone(game: Game) -> Guests {
  var guests = Guests(Book())
  for courtier in 0..64 { _ = guests.meet(courtier, game) }
  guests
}

test "only watchers are met, and only from the split until the rice begins to fall" {
  games = [0, 655, 656, 4756, 4757, 6000].map(time => thrown(34, u16(time)))
  expect games.map(it => after_picking_everyone(it).book.count()) == [0, 0, 3, 3, 0, 0]
  expect after_picking_everyone(thrown(31, 700)).book.is_empty()
}

test "a newcomer glows until the next throw, and a second meeting only repeats the name" {
  look = thrown(32, 1000)
  var guests = after_picking_everyone(look)
  expect guests.newcomers == [27] and (guests.honor(27), guests.honor(28)) == (:glow, :stranger)
  guests.forget_look()
  expect guests.named is none and not guests.meet(27, look)
  expect guests.named == 27 and guests.honor(27) == :garland and guests.book.count() == 1
}
