// What those who've been met look like. These tests read the canvas's pixels.
import test_tabs { BrowserTab, TestColor, wait }
import ./looks { begin_look, colors, court_at, frame_of, has_clear_eyes, outlines }
import ./meetings { press_face, watchers }
import ./player { open_game }
import ./stage/crowd { Figure }
import ./stage/geometry { Point }

with test_tabs

pub const marigold = TestColor { r: 0xff, g: 0xd2, b: 0x3f, a: 255 }
const radiance = TestColor { r: 0xff, g: 0xf0, b: 0x9a, a: 255 }
const petal = TestColor { r: 0xff, g: 0xb3, b: 0xc7, a: 255 }

fn has_garland(tab: BrowserTab, figure: Figure) -> Bool {
  flowers: List<(F64, F64)> = if figure.stance.place is :standing(_) {
    [(-17.0, -23.0), (-11.3, -18.6), (-5.7, -15.9), (0.0, -15.0), (11.3, -18.6), (17.0, -23.0)]
  } else {
    down = if figure.is_upside_down { 30.5 } else { -30.5 }
    [-6.0, 0.0, 6.0].map(right => (right, down))
  }

  seen = colors(tab, frame_of(tab), flowers.map(it => figure.foot.moved(it.0, it.1)))
  seen.has(petal) and seen.has(marigold)
}

pub fn garlanded(tab: BrowserTab, square: Int) -> List<Int> {
  var found = List<Int>()
  for figure in court_at(square, 480.0) {
    if has_garland(tab, figure) { found.push(figure.stance.courtier) }
  }

  found.sorted()
}

pub fn giant_has_garland(tab: BrowserTab) -> Bool {
  colors(tab, frame_of(tab), [Point(0.0, 356.0)]) == [petal]
}

fn glows(tab: BrowserTab, figure: Figure) -> Bool {
  colors(tab, frame_of(tab), [figure.foot.moved(-12.0, -20.0)]) == [radiance]
}

test "a newcomer glows without moving anyone, and wears a garland in the next look" {
  set_time_limit(120s)
  tab = open_game(square: 32)
  begin_look(tab)
  watcher = watchers(tab, 32)[0]
  beyond_halo = outlines(court_at(32, 480.0)).filter(it => it.distance_to(watcher.face()) > 60.0)
  first_sight = colors(tab, frame_of(tab), beyond_halo)
  expect not glows(tab, watcher)
  press_face(tab, watcher)
  wait(3750ms)
  expect glows(tab, watcher) and not has_garland(tab, watcher)
  expect colors(tab, frame_of(tab), beyond_halo) == first_sight
  begin_look(tab)
  expect garlanded(tab, 33) == [27]
}

test "friends wear their garlands by day in the next game, until it's swept away" {
  set_time_limit(120s)
  friends = [0, 1, 2, 3, 4]
  tab = open_game(square: 65, met: friends)
  tab.set_reduced_motion(true)
  tab.click("Take the grain")
  wait(200ms)
  expect garlanded(tab, 1) == friends
  tab.click("Start over")
  tab.click("Sweep it away")
  wait(200ms)
  expect garlanded(tab, 1) == []
}

test "the giant's garland waits until it's awake, and no garland touches anyone's eyes" {
  set_time_limit(180s)
  tab = open_game(square: 63, met: List.filled_by(64, it => it))
  begin_look(tab)
  expect not giant_has_garland(tab) and tab.is_visible("48 of them are looking at you.")
  wait(4s)
  begin_look(tab)
  expect giant_has_garland(tab) and watchers(tab, 64).all(it => has_clear_eyes(tab, it))
}
