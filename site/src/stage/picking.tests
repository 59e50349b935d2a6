import ../rules/world { World, fitted, just_landed }
import ./camera { Camera }
import ./crowd { figures }

test "a press on any watcher's face picks that watcher, in every look and on any screen" {
  (reach, depth, scale) = each((480.0, 0.0, 1.0), (480.0, 712.0, 0.4), (1100.0, 0.0, 0.38))
  for throws in 31..=65 {
    crowd = figures(fitted(throws, reach, depth: depth))
    for figure in crowd.filter(it => it.stance.is_watching) {
      expect pressed(crowd, figure.face(), scale) == figure.stance.courtier
    }
  }
}

test "a near miss is measured in the screen's pixels, from the edge of the face" {
  scale = each(0.4, 1.0, 2.5)
  crowd = figures(fitted(31, 480.0))
  face = crowd.filter(it => it.stance.is_watching)[0].face()
  expect pressed(crowd, face.moved(14.0 + 23.9 / scale, 0.0), scale) == 27
  expect pressed(crowd, face.moved(14.0 + 24.1 / scale, 0.0), scale) is none
}

test "on a huge screen, a press on a watcher's hem or hat counts though it's far from the face" {
  crowd = figures(fitted(31, 2000.0))
  alone = crowd.filter(it => it.stance.is_watching)
  foot = alone[0].foot
  expect pressed(alone, foot.moved(22.0, -9.0), 4.0) == 27
  expect pressed(alone, foot.moved(0.0, -62.0), 4.0) == 27
  expect pressed(alone, foot.moved(22.0, -62.0), 4.0) is none
  expect pressed(crowd, foot.moved(22.0, -9.0), 4.0) is none  // Someone else's hat is in the way.
}

test "of two watchers who are both near enough, the nearer wins" {
  row = figures(fitted(63, 480.0)).filter(it => it.foot.y == 700.0).sorted_by(it => it.foot.x)
  expect pressed(row, Point(-1.0, 705.0), 0.4) == row[3].stance.courtier
  expect pressed(row, Point(1.0, 705.0), 0.4) == row[4].stance.courtier
}

test "the arrows go through the strangers who are watching, and round at each end" {
  crowd = figures(fitted(33, 480.0))
  row = crowd.filter(it => it.stance.is_watching).sorted_by(it => it.foot.x)
  [left, middle, right] = row.map(it => it.stance.courtier) else panic("three are watching")
  expect next_stranger(crowd, Book(), none, :next) == left
  expect next_stranger(crowd, Book(), none, :previous) == right
  expect next_stranger(crowd, Book(), right, :next) == left
  expect next_stranger(crowd, Book.listing([middle]), left, :next) == right
  expect next_stranger(crowd, Book.listing([middle]), middle, :previous) == left
  expect next_stranger(crowd, Book.listing([left, middle, right]), right, :next) is none
}

test "there's room for the marker round each watcher, clear of the whites of the others' eyes" {
  (reach, depth) = each((480.0, 0.0), (480.0, 250.0), (480.0, 712.0), (800.0, 0.0))
  for throws in 31..=64 {
    watchers = figures(fitted(throws, reach, depth: depth)).filter(it => it.stance.is_watching)
    for one in watchers {
      for other in watchers.filter(it => it != one) {
        eyes = [-7.5, 7.5].map(side => other.face().moved(side * other.size, 0.0))
        expect eyes.all(eye => eye.distance_to(one.face()) > 23.0 * one.size + 7.0 * other.size)
      }
    }
  }
}

fn whole_court() -> Book { Book.listing(List.filled_by(64, it => it)) }

fn drift_in(world: World) -> Drift {
  Drift(world, Camera { width: 2.0 * world.room.reach, height: 860.0 }.following(world))
}

test "by day, a press on anyone's face picks them, but never picks them if they're a stranger" {
  (reach, scale) = each((480.0, 1.0), (480.0, 0.4), (1100.0, 0.38))
  world = fitted(0, reach)
  (crowd, drift) = (figures(world), drift_in(world))
  for figure in crowd {
    courtier = figure.stance.courtier
    others = Book.listing(whole_court().numbers().filter(it => it != courtier))
    expect pressed_friend(crowd, whole_court(), drift, figure.face(), scale) == courtier
    expect pressed_friend(crowd, others, drift, figure.face(), scale) != courtier
  }
}

test "a friend in the middle of a hop is picked where they are, and not where they stood" {
  var world = just_landed(1)
  _ = world.advance(250)
  (crowd, drift) = (figures(world), drift_in(world))
  hopper = crowd[0]
  book = Book.listing([hopper.stance.courtier])
  hat = hopper.foot.moved(0.0, -62.0 - hopper.hop)
  expect hopper.hop > 25.0
  expect pressed_friend(crowd, book, drift, hat, 4.0) == hopper.stance.courtier
  expect pressed_friend(crowd, book, drift, hopper.foot.moved(0.0, -5.0), 4.0) is none
}

test "at square 25, no press on the lowest 250 pixels of rice picks anyone" {
  world = fitted(24, 480.0)
  (crowd, book, drift) = (figures(world), whole_court(), drift_in(world))
  for x in -480..=480 by 10 {
    for y in 610..=860 by 10 {
      expect pressed_friend(crowd, book, drift, Point(F64(x), F64(y)), 1.0) is none
    }
  }
}

test "a friend who's up to the neck in rice is picked by the face, and one who's deeper isn't" {
  world = fitted(24, 480.0)
  (drift, figure) = (drift_in(world), figures(world)[0])
  rice = drift.surface(0.0, 0.0)
  (wading, sunk) = (
    Figure { ..figure, foot: rice.moved(0.0, 30.0) },
    Figure { ..figure, foot: rice.moved(0.0, 40.0) },
  )
  expect pressed_friend([wading], whole_court(), drift, wading.face(), 4.0) is not none
  expect pressed_friend([wading], whole_court(), drift, rice.moved(0.0, 20.0), 4.0) is none
  expect pressed_friend([sunk], whole_court(), drift, rice.moved(0.0, -15.0), 4.0) is none
}

type DaySquare = Int where 1 <= it <= 31
type Side = Int where 200 <= it <= 2600

// Presses as near to each face as the picture allows. This goes by the edges that are painted, and
// not by `hides`, so as not to share its slips.
fn expect_only_faces_that_show_are_greeted(take world: World, canvas: Camera) {
  world.fit_crowd(canvas.room())
  camera = canvas.following(world)
  (crowd, drift) = (figures(world), Drift(world, camera))
  showing = crowd
    .filter(it => camera.top() <= it.face().y <= camera.bottom())
    .filter(
      it => it.face().y < drift.surface(it.face().x, 0.0).y
        or drift.hem(it.face().x).y < it.face().y
    )
    .map(it => it.stance.courtier)
  for figure in crowd {
    courtier = figure.stance.courtier
    press = Point(figure.face().x, min(figure.face().y, camera.bottom()))
    picked = pressed_friend(crowd, Book.listing([courtier]), drift, press, camera.scale())
    expect (picked == courtier) == showing.has(courtier)
  }
}

test "under resting rice, a friend is greeted just when their face shows, in any window" (
  width: Side,
  height: Side,
) {
  for throws in 0..31 {
    expect_only_faces_that_show_are_greeted(World(throws: throws), Camera {
      width: F64(width),
      height: F64(height),
    })
  }
}

test "in a throw by day, a friend is greeted just when their face shows, in any window" (
  square: DaySquare,
  width: Side,
  height: Side,
) {
  var world = World(throws: square - 1)
  world.set_hand(:dragging(5, 0.0))
  expect world.let_go()
  while world.advance(20) != :landing {
    expect_only_faces_that_show_are_greeted(world, Camera {
      width: F64(width),
      height: F64(height),
    })
  }
}
