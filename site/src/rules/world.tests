pub fn fitted(throws: Size, reach: F64, depth: F64 = 0.0) -> World {
  World { game: Game(throws: throws), room: Room { reach, depth } }
}

pub fn just_landed(throws: Size) -> World {
  World { ..fitted(throws, 800.0), seconds_since_landing: 0.0 }
}

test "a throw splits once and then lands once" {
  var world = World { game: Game(), hand: :dragging(50, 0.0) }
  expect world.let_go()
  var heard = List<Happening>()
  for _ in 0..100 {
    if world.advance(16) is some(happening) { heard.push(happening) }
  }

  expect heard == [:split, :landing]
}

test "a held board follows the hand" {
  var world = World { game: Game(), hand: :dragging(100, 0.0) }
  _ = world.advance(500)
  expect world.bounce.offset.is_near(103.0, 0.1)
}
