// These tests read the canvas's pixels.
import test_tabs { BrowserTab, TestColor, css, wait }
import ./rules/world { World }
import ./stage/crowd
import ./stage/geometry { Point }
import ./testing/picture { canvas }
import ./testing/player { fling, hold_at, open_game, pull }

with test_tabs

const lamplit_window = 0xffc94a
const white = 0xfffdf6

// The color at a point on the stage, as it shows when the camera is level.
fn color(tab: BrowserTab, x: F64, y: F64) -> Int {
  pixel = tab.color_at(canvas(), 480.0 + x, y)
  (pixel.r << 16) | (pixel.g << 8) | pixel.b
}

// Rice and its shadows are the only things that are pale in all three channels.
fn is_rice(tab: BrowserTab, x: F64, y: F64) -> Bool {
  pixel = tab.color_at(canvas(), 480.0 + x, y)
  pixel.r > 215 and pixel.g > 200 and pixel.b > 170
}

fn shows_lit_palace(tab: BrowserTab) -> Bool { color(tab, -316.0, 395.0) == lamplit_window }

// Looks for the white of an eye on each courtier's face.
fn staring_faces(tab: BrowserTab, square: Int) -> Int {
  var found = 0
  for figure in crowd.figures(World(throws: square - 1)) {
    is_standing = figure.stance.place is :standing(_)
    down = if is_standing { -36.0 } else if figure.is_upside_down { 15.0 } else { -15.0 }
    if is_rice(tab, figure.foot.x + 12.3, figure.foot.y + down) { found += 1 }
  }

  found
}

fn colors_across_the_crowd(tab: BrowserTab) -> List<Int> {
  var colors = List<Int>()
  for x in -460..460 by 20 { colors.push(color(tab, F64(x), 790.0)) }
  colors
}

test "the first grain lies on the first square, and a throw puts two on the second" {
  tab = open_game()
  expect color(tab, -302.0, 515.0) == white and not is_rice(tab, -223.0, 518.0)
  fling(tab, 100.0)
  wait(4s)
  expect [-302.0, -223.0, -208.0].map(x => is_rice(tab, x, 517.0)) == [true, true, true]
  expect not is_rice(tab, -137.0, 520.0)
}

test "white covers the stairs, then the roofs, then the horizon" {
  stairs = open_game(square: 22)
  expect is_rice(stairs, 100.0, 645.0) and not is_rice(stairs, -440.0, 260.0)
  stairs.close()
  horizon = open_game(square: 32)
  expect [-478.0, -200.0, 200.0, 478.0].all(x => is_rice(horizon, x, 330.0))
}

test "not even the hardest pull uncovers the buried palace" {
  tab = open_game(square: each(32, 64))
  pull(tab, 300.0)
  wait(500ms)
  for y in [600.0, 850.0] {
    expect [-470.0, -316.0, 100.0, 470.0].all(x => is_rice(tab, x, y))
  }
}

test "a harder pull shows the lit palace for longer, whatever was thrown before it" {
  set_time_limit(120s)
  tab = open_game(square: 40)
  var frames_seen = List<Int>()
  for pixels in [200.0, 20.0, 110.0, 100.0] {
    expect not shows_lit_palace(tab)
    fling(tab, pixels)
    var frames = 0
    for _ in 0..56 {
      wait(100ms)
      if shows_lit_palace(tab) { frames += 1 }
    }

    frames_seen.push(frames)
  }

  expect 5 < frames_seen[1] < frames_seen[3] < frames_seen[2] < frames_seen[0]
}

test "the courtiers keep still during a look, and have moved by the next" {
  tab = open_game(square: 33)
  fling(tab, 200.0)
  wait(700ms)  // It splits at 656 ms.
  first_sight = colors_across_the_crowd(tab)
  fling(tab, 50.0)
  wait(3900ms)  // It begins to fall after 4,756 ms.
  expect colors_across_the_crowd(tab) == first_sight
  wait(1s)
  fling(tab, 200.0)
  wait(1s)
  expect shows_lit_palace(tab) and colors_across_the_crowd(tab) != first_sight
}

test "every look shows more staring faces than the one before" {
  set_time_limit(240s)
  tab = open_game(square: 32)
  tab.set_frame_rate(4)
  for square in 32..=63 {
    fling(tab, 10.0)
    wait(1s)
    expect staring_faces(tab, square) == if square <= 47 { square - 31 } else { 2 * square - 78 }
    wait(1500ms)  // It lands at 1,992 ms.
  }
}

test "a look waits while the tab is hidden" {
  tab = open_game(square: 40)
  fling(tab, 100.0)
  wait(1s)
  tab.hide()
  wait(1m)
  tab.show()
  wait(200ms)
  expect shows_lit_palace(tab)
}

test "the giant opens its eyes and offers its grain only once the board is full" {
  tab = open_game(square: 63)
  for is_awake in [false, true] {
    fling(tab, 20.0)
    wait(1s)
    expect [color(tab, -75.0, 418.0), color(tab, 75.0, 418.0), color(tab, 341.0, 346.0)].all(
      it => (it == white) == is_awake
    )
    wait(1500ms)  // It lands at 2,172 ms.
  }
}

test "the sky over the rice turns yellow, then coral, then dark" {
  (square, sky) = each((33, 0x3cc8c0), (41, 0xffd23f), (46, 0xff8570), (60, 0x10343f))
  expect color(open_game(square: square), 470.0, 10.0) == sky
}

test "the sun fades into the sky as the thrown rice thickens, and is never darker than it" {
  set_time_limit(120s)
  var glares = List<Int>()
  for square in [21, 23, 25, 28, 31] {
    tab = open_game(square: square)
    fling(tab, 200.0)
    wait(800ms)  // From each of these squares, the rice is then overhead.

    // Loose grains hang before the sun's lower edge, and they're bluer than it is.
    var edge = List<TestColor>()
    for x in 800..840 by 2 { edge.push(tab.color_at(canvas(), F64(x), 192.0)) }
    sun = edge.sorted_by(it => it.b)[0]
    sky = tab.color_at(canvas(), 860.0, 250.0)
    expect sun.g >= sky.g
    glares.push(sun.r - sky.r)
    tab.close()
  }

  expect glares[0] > glares[1] > glares[2] > 0 and glares[3..] == [0, 0]
}

test "the courtiers hop after a landing, unless less motion is asked for" {
  wants_calm = each(false, true)
  tab = open_game()
  tab.set_reduced_motion(wants_calm)
  wait(100ms)
  at_rest = colors_across_the_crowd(tab)
  fling(tab, 100.0)
  wait(1s)
  expect (colors_across_the_crowd(tab) == at_rest) == wants_calm
}

test "the picture reaches the bottom of a window that spans two sharp screens" {
  set_time_limit(120s)
  tab = open_game()
  tab.resize(5120, 400, pixel_ratio: 2.0)
  wait(100ms)
  expect tab.color_at(canvas(), 100.0, 330.0).a == 255
}

fn canvas_pixels(tab: BrowserTab, side: Str) -> F64 {
  tab.attribute(canvas(), side)?.to_float() else panic("the canvas has no {side}")
}

test "the canvas's pixels are square, at any size and sharpness" {
  set_time_limit(120s)
  tab = open_game(square: 40)
  for (width, height) in [(333, 777), (1366, 768), (4200, 400), (8000, 400), (400, 5000)] {
    for ratio in [0.75, 1.25, 3.0] {
      tab.resize(width, height, pixel_ratio: ratio)
      wait(100ms)
      box = tab.bounding_box(canvas())
      across = canvas_pixels(tab, "width") / box.width
      down = canvas_pixels(tab, "height") / box.height
      expect across.is_near(down, 0.005)
    }
  }
}

// A line of pixels down through the ring and the dunes, on a canvas of 1366 by 672.
fn colors_through_the_ring(tab: BrowserTab) -> List<TestColor> {
  var colors = List<TestColor>()
  for y in 200..500 by 5 { colors.push(tab.color_at(canvas(), 683.0, F64(y))) }
  colors
}

test "with less motion asked for, a press after a landing moves nothing until it pulls" {
  set_time_limit(120s)
  delay = each(300ms, 1s, 2s)
  tab = open_game(square: 60)
  tab.resize(1366, 768)
  tab.set_reduced_motion(true)
  fling(tab, 200.0)

  // It lands at 5,412 ms.
  wait(5500ms + delay)
  at_rest = colors_through_the_ring(tab)
  hold_at(tab, Point(480.0, 400.0))
  tab.set_frame_rate(50)
  for time in [20ms, 20ms, 460ms] {
    wait(time)
    expect colors_through_the_ring(tab) == at_rest
  }

  tab.set_frame_rate(4)
  tab.point_at(canvas(), 480.0, 600.0)
  wait(250ms)
  expect colors_through_the_ring(tab) != at_rest
  tab.pointer_up()
  wait(6s)
  expect tab.count(css(".filled")) == 62
}
