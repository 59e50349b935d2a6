// What those who've been met look like. These tests read the canvas's pixels.
import test_tabs { BrowserTab, TestColor, wait }
import ./stage/crowd { Figure }
import ./testing/picture {
  colors, court_at, frame_of, garlanded, giant_has_garland, has_clear_eyes, has_garland, outlines,
  watchers,
}
import ./testing/player { begin_look, everyone, open_game, press_face, sweep }
import ./testing/timing { until_late_in_look }

with test_tabs

const radiance = TestColor { r: 0xff, g: 0xf0, b: 0x9a, a: 255 }

fn glows(tab: BrowserTab, figure: Figure) -> Bool {
  colors(tab, frame_of(tab), [figure.foot.moved(-12.0, -20.0)]) == [radiance]
}

test "a newcomer glows without moving anyone, and wears a garland in the next look" {
  set_time_limit(120s)
  tab = open_game(square: 32)
  begin_look(tab)
  watcher = watchers(tab, 32)[0]
  beyond_halo = outlines(court_at(32, 480.0)).filter(it => it.distance_to(watcher.face()) > 60.0)
  first_sight = colors(tab, frame_of(tab), beyond_halo)
  expect not glows(tab, watcher)
  press_face(tab, watcher)
  wait(until_late_in_look)
  expect glows(tab, watcher) and not has_garland(tab, watcher)
  expect colors(tab, frame_of(tab), beyond_halo) == first_sight
  begin_look(tab)
  expect garlanded(tab, 33) == [27]
}

test "friends wear their garlands by day in the next game, until it's swept away" {
  set_time_limit(120s)
  friends = [0, 1, 2, 3, 4]
  tab = open_game(square: 65, met: friends)
  tab.set_reduced_motion(true)
  tab.click("Take the grain")
  wait(200ms)
  expect garlanded(tab, 1) == friends
  sweep(tab)
  wait(200ms)
  expect garlanded(tab, 1) == []
}

test "the giant's garland waits until it's awake, and no garland touches anyone's eyes" {
  set_time_limit(180s)
  tab = open_game(square: 63, met: everyone)
  begin_look(tab)
  expect not giant_has_garland(tab) and tab.is_visible("48 of them are looking at you.")
  wait(4s)  // It lands while the key is held for the next look.
  begin_look(tab)
  expect giant_has_garland(tab) and watchers(tab, 64).all(it => has_clear_eyes(tab, it))
}
