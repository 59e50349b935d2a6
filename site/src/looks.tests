// What can be seen of the court during a look, in windows of many shapes.
import test_tabs { BrowserTab, wait }
import ./stage/crowd { Figure }
import ./stage/geometry { Point }
import ./testing/picture {
  Frame, bridge, canvas, colors, court_at, frame_of, has_clear_eyes, outlines,
}
import ./testing/player { begin_look, hold_at, open_game }
import ./testing/saves { store_game }
import ./testing/timing {
  full_wind_up, look_frame, until_landed, until_late_in_look, until_overhead,
}

with test_tabs

// The middle of a hat or a hood. It's far from any edge, so its color is the same at any scale.
fn hat(figure: Figure) -> Point {
  if figure.stance.place is :standing(_) { return figure.foot.moved(0.0, -54.0 * figure.size) }
  figure.foot.moved(0.0, figure.size * (if figure.is_upside_down { 33.0 } else { -33.0 }))
}

test "the courtiers keep their places, and stay in the picture, if the window changes in a look" {
  set_time_limit(120s)
  (before, after) = each((960, 1600), (1600, 960))
  tab = open_game(square: 38)
  tab.resize(before, 956)
  begin_look(tab)
  reach = F64(before / 2)
  hats = court_at(38, reach).map(hat)
  first_sight = colors(tab, frame_of(tab, reach: reach), hats)
  tab.resize(after, 956)
  wait(500ms)
  last_sight = colors(tab, frame_of(tab, reach: reach), hats)
  for i in 0..64 { expect last_sight[i] == first_sight[i] }
}

test "the courtiers keep their places, and stay in the picture, if a phone is turned in a look" {
  set_time_limit(120s)
  tab = open_game(square: 38)
  tab.resize(390, 800, pixel_ratio: 2.0)
  begin_look(tab)
  upright = frame_of(tab)
  hats = court_at(38, 480.0, depth: upright.depth).map(hat)
  first_sight = colors(tab, upright, hats)
  tab.resize(800, 390, pixel_ratio: 2.0)
  wait(500ms)
  expect colors(tab, frame_of(tab, height: 860.0 + upright.depth / 0.8), hats) == first_sight
}

test "on an upright phone, the rice has at most a quarter of a look, even when it's pulled down" {
  set_time_limit(120s)
  (width, height) = each((390, 800), (320, 560), (360, 900))
  tab = open_game(square: each(32, 64))
  tab.resize(width, height)
  begin_look(tab)
  tab.key_down("down")
  wait(full_wind_up)
  quarter = tab.bounding_box(canvas()).height / 4.0
  var pale = 0
  for x in 0..width by 10 {
    if tab.color_at(canvas(), F64(x), quarter).b > 200 { pale += 1 }
  }

  expect pale <= 1  // A loose grain may hang that low.
}

test "the courtiers spread out to suit a new window once they're hidden" {
  set_time_limit(120s)
  tab = open_game(square: 38)
  begin_look(tab)
  tab.resize(1600, 956)
  wait(until_landed)
  begin_look(tab)
  hats = court_at(39, 800.0).map(hat)
  next_sight = colors(tab, frame_of(tab), hats)
  store_game(tab, 39)
  tab.reload()
  begin_look(tab)
  expect colors(tab, frame_of(tab), hats) == next_sight
}

test "not one courtier stirs in a look, whatever is done to the board or the settings" {
  set_time_limit(120s)
  square = each(32, 43, 54, 64)
  tab = open_game(square: square)
  tab.resize(1200, 956)
  begin_look(tab)
  edges = outlines(court_at(square, 600.0))
  first_sight = colors(tab, frame_of(tab), edges)
  tab.key_down("down")
  wait(full_wind_up)
  expect colors(tab, frame_of(tab), edges) == first_sight
  tab.key_up("down")
  tab.set_reduced_motion(true)
  wait(until_late_in_look - full_wind_up)
  expect colors(tab, frame_of(tab), edges) == first_sight
}

// Counts the faces that show the whites of both eyes.
fn staring_faces(tab: BrowserTab, frame: Frame, square: Int) -> Int {
  var found = 0
  for figure in court_at(square, frame.reach(), depth: frame.depth)
      .filter(it => it.stance.is_watching) {
    whites = [-7.5, 7.5].map(side => bridge(figure).moved(side * figure.size, -5.0 * figure.size))
    if colors(tab, frame, whites).all(it => min(it.r, min(it.g, it.b)) > 200) { found += 1 }
  }

  found
}

test "every watcher shows in every look, on other screens and with the board pulled right down" {
  set_time_limit(400s)
  (width, height) = each((390, 760), (844, 390))
  tab = open_game(square: 32)
  tab.resize(width, height, pixel_ratio: 2.0)
  tab.set_frame_rate(4)
  frame = frame_of(tab)
  for square in 32..=63 {
    wait(look_frame)
    tab.press("down")
    hold_at(tab, Point(300.0, 100.0))
    tab.point_at(canvas(), 300.0, 300.0)
    wait(until_overhead)
    watchers = if square <= 47 { square - 31 } else { 2 * square - 78 }
    expect (square, staring_faces(tab, frame, square)) == (square, watchers)
    tab.pointer_up()
    wait(1250ms)  // It lands at 2,244 ms, in the frame that begins the next round.
  }
}

fn drag_down_to(tab: BrowserTab, x: F64) {
  hold_at(tab, Point(480.0, 300.0))
  tab.point_at(canvas(), x, 600.0)
  wait(500ms)
}

fn roof_watchers(square: Int) -> List<Figure> {
  court_at(square, 480.0).filter(it => it.stance.is_watching and it.foot.y <= 330.0)
}

test "no cord crosses the eyes of the watcher at the far end of a roof" {
  tab = open_game(square: 35)
  begin_look(tab)
  drag_down_to(tab, 10.0)
  expect has_clear_eyes(tab, roof_watchers(35)[0])
}

test "nothing touches the eyes of any watcher on a roof, whichever way the board is pulled" {
  set_time_limit(240s)
  tab = open_game()
  for square in 32..=64 {
    if roof_watchers(square).is_empty() { continue }
    store_game(tab, square)
    tab.reload()
    begin_look(tab)
    for x in [10.0, 950.0] {
      drag_down_to(tab, x)
      expect (square, roof_watchers(square).count(it => not has_clear_eyes(tab, it))) == (square, 0)
      tab.pointer_up()
    }
  }
}
