const screens = [
  Camera { width: 1440.0, height: 760.0 },
  Camera { width: 390.0, height: 720.0 },
  Camera { width: 2400.0, height: 500.0 },
]

fn across(drift: Drift) -> List<F64> { List.filled_by(101, i => drift.reach * F64(i - 50) / 50.0) }

test "the drift only ever rises" {
  for square in 14..=32 { expect level(F64(square)) < level(F64(square - 1)) }
}

test "no spilled rice shows before the board overflows, even in the air" {
  camera = screens[each(0..3)]
  var world = World(throws: each(0, 11))
  world.set_hand(:dragging(100, 0.0))
  expect world.let_go()
  while world.advance(50) != :landing {
    drift = Drift(world, camera)
    expect not across(drift).any(x => drift.has_rice_at(x))
  }
}
