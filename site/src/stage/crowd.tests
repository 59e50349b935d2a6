import ../rules/world { fitted, just_landed }

fn crowd_at(round: Int, reach: F64, depth: F64) -> List<Figure> {
  figures(fitted(30 + round, reach, depth: depth)).sorted_by(it => it.stance.courtier)
}

fn middle(figure: Figure) -> Point {
  figure.foot.moved(0.0, if figure.is_upside_down { 17.0 } else { -17.0 })
}

fn gap(one: Figure, other: Figure) -> F64 {
  (middle(one).x - middle(other).x).hypot(middle(one).y - middle(other).y)
}

test "everyone is on the canvas, clear of the others, and plainly somewhere new" {
  (reach, depth) = each((480.0, 0.0), (800.0, 0.0), (2000.0, 0.0), (480.0, 250.0), (480.0, 712.0))
  for round in 1..=40 {
    (before, now) = (crowd_at(round - 1, reach, depth), crowd_at(round, reach, depth))
    for i, figure in now {
      expect figure.foot.x.abs() < reach - 20.0
      expect gap(figure, before[i]) > 25.0
      expect now[..i].all(other => gap(figure, other) > 25.0)
    }
  }
}

test "on an upright phone, nobody who's standing overlaps anyone else" {
  depth = each(450.0, 712.0, 1000.0)
  for round in 1..=25 {
    standing = crowd_at(round, 480.0, depth).filter(it => it.stance.place is :standing(_))
    for i, one in standing {
      expect one.foot.x.abs() + 26.0 * one.size < 480.0
      for other in standing[..i] {
        is_beside = (one.foot.x - other.foot.x).abs() > 22.5 * (one.size + other.size)
        expect is_beside or (one.foot.y - other.foot.y).abs() > 57.0 * max(one.size, other.size)
      }
    }
  }
}

test "by day, a deep floor moves nobody" {
  expect crowd_at(0, 480.0, 712.0) == crowd_at(0, 480.0, 0.0)
}

fn hoppers(square: Int) -> Int {
  var world = just_landed(square - 1)
  _ = world.advance(330)
  figures(world).count(it => it.hop > 0.0)
}

test "everyone hops at first, then only those above the rice, and then nobody" {
  expect hoppers(2) == 64
  expect 0 < hoppers(26) < hoppers(20) < 64
  expect hoppers(30) == 0
}

test "nobody stirs from the start of a look to its end" {
  var world = just_landed(each(31..=64))
  world.set_hand(:dragging(100, 0.0))
  before = figures(world)
  expect world.let_go()
  while world.advance(100) != :landing { expect figures(world) == before }
}

fn bows(world: World) -> List<(Int, F64)> {
  figures(world).filter(it => it.bow > 0.0).map(it => (Int(it.stance.courtier), it.bow)).sorted()
}

test "a bow plays out through a throw, another's bow and a second greeting" {
  var world = fitted(0, 480.0)
  world.begin_bow(27)
  _ = world.advance(300)
  world.begin_bow(3)
  world.begin_bow(27)
  world.set_hand(:dragging(30, 0.0))
  expect world.let_go() and bows(world) == [(27, 1.0)]
  _ = world.advance(500)
  expect bows(world) == [(3, 1.0), (27, 1.0)]
  _ = world.advance(300)
  expect bows(world) == []
}

test "a bow that's begun as the palace is buried doesn't show in the first look" {
  var world = fitted(30, 480.0)
  world.set_hand(:dragging(5, 0.0))
  expect world.let_go()
  _ = world.advance(1300)
  world.begin_bow(27)
  _ = world.advance(200)
  world.set_hand(:dragging(5, 0.0))
  expect world.let_go() and world.game.is_look() and bows(world) == []
}
