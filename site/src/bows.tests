// Who bows, and when. These tests read the canvas's pixels.
import test_tabs { BrowserTab, TestColor, wait }
import ./testing/picture { by_day, colors, court_at, frame_of, outlines, watchers }
import ./testing/player {
  bashir, bashirs_words, begin_look, dalia, everyone, greet, name_shown, names, open_game,
  postscript, press_face,
}

with test_tabs

// This is the middle of a bow.
const until_lowest = 400ms

// Each courtier's hat, at a point that no fidget takes it away from.
fn hats(tab: BrowserTab) -> List<TestColor> {
  colors(tab, frame_of(tab), everyone.map(it => by_day(it).foot.moved(0.0, -57.0)))
}

fn bowing(tab: BrowserTab, upright: [TestColor]) -> List<Int> {
  now = hats(tab)
  everyone.filter(it => now[it] != upright[it])
}

test "only the friend who's greeted bows, for under a second, and not if less motion is asked for" {
  set_time_limit(120s)
  wants_calm = each(false, true)
  tab = open_game(met: everyone)
  tab.set_reduced_motion(wants_calm)
  wait(100ms)
  upright = hats(tab)
  greet(tab, bashir)
  wait(until_lowest)
  expect bowing(tab, upright) == if wants_calm { [] } else { [bashir] }
  wait(500ms)  // A bow takes 800 ms.
  expect bowing(tab, upright) == [] and postscript(tab) == bashirs_words
}

test "a stranger doesn't bow, and nor does a friend who's far from the press" {
  set_time_limit(120s)
  tab = open_game(met: [bashir])
  upright = hats(tab)
  greet(tab, dalia)
  wait(until_lowest)
  expect bowing(tab, upright) == []
}

test "a friend on the highest roof bows above the rice" {
  set_time_limit(120s)
  tab = open_game(square: 25, met: everyone)
  friend = court_at(25, 480.0)[0]
  hat = [friend.foot.moved(0.0, -57.0)]
  upright = colors(tab, frame_of(tab), hat)
  greet(tab, friend.stance.courtier)
  wait(until_lowest)
  expect colors(tab, frame_of(tab), hat) != upright and names(tab, friend.stance.courtier)
}

test "a friend who's greeted in a look gives their name, and keeps still" {
  set_time_limit(120s)
  square = each(32, 64)
  tab = open_game(square: square, met: everyone)
  begin_look(tab)
  friend = watchers(tab, square)[0]
  points = outlines([friend]) + [friend.face(), friend.foot.moved(0.0, -57.0)]
  first_sight = colors(tab, frame_of(tab), points)
  press_face(tab, friend)
  wait(500ms)
  expect name_shown(tab) != "" and colors(tab, frame_of(tab), points) == first_sight
}
