import ../testing/handling { Move, handle }
import ./flight { Pull }
import ./grains { Square }

pub fn fitted(throws: Size, reach: F64, depth: F64 = 0.0) -> World {
  World { game: Game(throws: throws), room: Room { reach, depth } }
}

pub fn just_landed(throws: Size) -> World {
  World { ..fitted(throws, 800.0), seconds_since_landing: 0.0 }
}

test "a throw splits once and then lands once" {
  var world = World { game: Game(), hand: :dragging(50, 0.0) }
  expect world.let_go()
  var heard = List<Happening>()
  for _ in 0..100 {
    if world.advance(16) is some(happening) { heard.push(happening) }
  }

  expect heard == [:split, :landing]
}

test "a held board follows the hand" {
  var world = World { game: Game(), hand: :dragging(100, 0.0) }
  _ = world.advance(500)
  expect world.board.bounce.offset.is_near(103.0, 0.1)
}

// Handles the board in any way, and then leaves it alone.
fn handled(square: Square, moves: [Move]) -> World {
  var world = World(throws: square - 1)
  handle(edit world, moves, 100, _ => {})
  if world.hand is not :empty { _ = world.let_go() }
  world
}

fn calm_board(world: World) -> (F64, F64) {
  (world.calmed().board.bounce.offset, world.calmed().board.sway.offset)
}

test "with less motion, a hand that keeps still moves nothing, even through a landing" (
  square: Square,
  moves: List<Move>,
) {
  var world = handled(square, moves)
  world.set_hand(:dragging(0, 0.0))
  for _ in 0..120 {
    expect calm_board(world) == (0.0, 0.0)
    _ = world.advance(50)
  }
}

test "with less motion, a pull starts as it would on a page that has just loaded" (
  square: Square,
  moves: List<Move>,
  pull: Pull,
  is_by_key: Bool,
) {
  var world = handled(square, moves)
  var fresh = World { game: world.game }
  hand: Hand = if is_by_key { :pressing(0) } else { :dragging(pull, 0.5) }
  world.set_hand(hand)
  fresh.set_hand(hand)
  for _ in 0..30 {
    expect calm_board(world) == calm_board(fresh)
    _ = (world.advance(16), fresh.advance(16))
  }

  expect calm_board(world).0.is_near(stretch(world.game.filled(), world.hand.pull()), 15.0)
}
