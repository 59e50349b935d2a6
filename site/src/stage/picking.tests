import ../rules/world { fitted }
import ./crowd { figures }

test "a press on any watcher's face picks that watcher, in every look and on any screen" {
  (reach, depth, scale) = each((480.0, 0.0, 1.0), (480.0, 712.0, 0.4), (1100.0, 0.0, 0.38))
  for throws in 31..=65 {
    crowd = figures(fitted(throws, reach, depth: depth))
    for figure in crowd.filter(it => it.stance.is_watching) {
      expect pressed(crowd, figure.face(), scale) == figure.stance.courtier
    }
  }
}

test "a near miss is measured in the screen's pixels, from the edge of the face" {
  scale = each(0.4, 1.0, 2.5)
  crowd = figures(fitted(31, 480.0))
  face = crowd.filter(it => it.stance.is_watching)[0].face()
  expect pressed(crowd, face.moved(14.0 + 23.9 / scale, 0.0), scale) == 27
  expect pressed(crowd, face.moved(14.0 + 24.1 / scale, 0.0), scale) is none
}

test "on a huge screen, a press on a watcher's hem or hat counts though it's far from the face" {
  crowd = figures(fitted(31, 2000.0))
  alone = crowd.filter(it => it.stance.is_watching)
  foot = alone[0].foot
  expect pressed(alone, foot.moved(22.0, -9.0), 4.0) == 27
  expect pressed(alone, foot.moved(0.0, -62.0), 4.0) == 27
  expect pressed(alone, foot.moved(22.0, -62.0), 4.0) is none
  expect pressed(crowd, foot.moved(22.0, -9.0), 4.0) is none  // Someone else's hat is in the way.
}

test "of two watchers who are both near enough, the nearer wins" {
  row = figures(fitted(63, 480.0)).filter(it => it.foot.y == 700.0).sorted_by(it => it.foot.x)
  expect pressed(row, Point(-1.0, 705.0), 0.4) == row[3].stance.courtier
  expect pressed(row, Point(1.0, 705.0), 0.4) == row[4].stance.courtier
}

test "the arrows go through the strangers who are watching, and round at each end" {
  crowd = figures(fitted(33, 480.0))
  row = crowd.filter(it => it.stance.is_watching).sorted_by(it => it.foot.x)
  [left, middle, right] = row.map(it => it.stance.courtier) else panic("three are watching")
  expect next_stranger(crowd, Book(), none, :next) == left
  expect next_stranger(crowd, Book(), none, :previous) == right
  expect next_stranger(crowd, Book(), right, :next) == left
  expect next_stranger(crowd, Book.listing([middle]), left, :next) == right
  expect next_stranger(crowd, Book.listing([middle]), middle, :previous) == left
  expect next_stranger(crowd, Book.listing([left, middle, right]), right, :next) is none
}

test "there's room for the marker round each watcher, clear of the whites of the others' eyes" {
  (reach, depth) = each((480.0, 0.0), (480.0, 250.0), (480.0, 712.0), (800.0, 0.0))
  for throws in 31..=64 {
    watchers = figures(fitted(throws, reach, depth: depth)).filter(it => it.stance.is_watching)
    for one in watchers {
      for other in watchers.filter(it => it != one) {
        eyes = [-7.5, 7.5].map(side => other.face().moved(side * other.size, 0.0))
        expect eyes.all(eye => eye.distance_to(one.face()) > 23.0 * one.size + 7.0 * other.size)
      }
    }
  }
}
