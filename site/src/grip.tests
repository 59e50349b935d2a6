// Taking hold of the board by pointer or key, and letting it go or losing it.
import test_tabs { BrowserTab, css, wait }
import ./stage/geometry { Point }
import ./testing/picture { canvas }
import ./testing/player { caption, fling, hold_at, open_game, pull, total }
import ./testing/timing { early_tap_flight }

with test_tabs

test "a click, a nudge or a push upward throws nothing" {
  tab = open_game()
  for pixels in [0.0, 6.0, -150.0] {
    fling(tab, pixels)
    wait(1s)
  }

  expect total(tab) == "1"
}

test "twanging the board while the rice is in the air doesn't throw it twice" {
  tab = open_game()
  fling(tab, 200.0)
  wait(300ms)
  fling(tab, 200.0)
  wait(3s)
  expect total(tab) == "3"
}

test "a pull that begins during a flight can throw once the rice is down" {
  tab = open_game()
  fling(tab, 200.0)
  pull(tab, 200.0)
  wait(1s)
  tab.pointer_up()
  wait(1s)
  expect total(tab) == "7"
}

test "the space bar and the down arrow each throw once, however long they repeat" {
  tab = open_game()
  for key in ["space", "down"] {
    tab.key_down(key)
    wait(300ms)
    tab.key_repeat(key)
    tab.key_up(key)
    wait(1s)
  }

  expect total(tab) == "7"
}

test "a key pulls nothing with Ctrl, Alt or Meta, but it does with Shift" {
  tab = open_game(square: 3)
  for keys in ["ctrl+space", "alt+down", "meta+down"] {
    tab.press(keys)
    wait(early_tap_flight)
    expect total(tab) == "7"
  }

  tab.press("shift+space")
  wait(early_tap_flight)
  expect total(tab) == "15"
}

test "Escape drops a pull, and the next one works" {
  tab = open_game()
  pull(tab, 200.0)
  tab.press("escape")
  tab.pointer_up()
  wait(1s)
  expect total(tab) == "1"
  fling(tab, 200.0)
  wait(1s)
  expect total(tab) == "3"
}

test "a touch that's interrupted throws nothing, and the next one works" {
  tab = open_game()
  tab.finger_down(canvas(), 480.0, 400.0)
  tab.finger_move(canvas(), 480.0, 600.0)
  tab.cancel_touch()
  wait(1s)
  expect total(tab) == "1"
  fling(tab, 200.0)
  wait(1s)
  expect total(tab) == "3"
}

test "neither a second finger nor a key can let go for the first finger" {
  tab = open_game()
  tab.finger_down(canvas(), 480.0, 400.0)
  tab.finger_move(canvas(), 480.0, 600.0)
  tab.finger_down(canvas(), 700.0, 400.0, finger: 2)
  tab.finger_up(finger: 2)
  tab.press("space")
  wait(1s)
  expect total(tab) == "1"
  tab.finger_up()
  wait(1s)
  expect total(tab) == "3"
}

// The plaque counts the watchers from a buried throw until its landing. A frame takes 100 ms.
fn expect_flight_of(tab: BrowserTab, frames: Int) {
  wait(100ms * (frames - 1))
  expect caption(tab).contains("looking at you")
  wait(100ms)
  expect not caption(tab).contains("looking at you")
}

test "a key throws by how long it was held" {
  set_time_limit(120s)
  tab = open_game(square: 40)
  tab.resize(400, 400)

  // These are pulls of 12, 60 and 100, and each point adds 36 ms to a flight of 1,812.
  for (held, frames) in [(0ms, 23), (600ms, 40), (1500ms, 55)] {
    tab.key_down("space")
    wait(held)
    tab.key_repeat("space")
    tab.key_up("space")
    expect_flight_of(tab, frames)
  }
}

test "a drag throws by where it ends, and a short window needs less of one" {
  set_time_limit(120s)
  tab = open_game(square: 40)
  tab.resize(600, 464)

  // This canvas is 400 pixels tall, so these are pulls of 25, 50 and 100.
  for (pixels, frames) in [(30.0, 28), (60.0, 37), (120.0, 55)] {
    hold_at(tab, Point(300.0, 200.0))
    tab.point_at(canvas(), 300.0, 390.0)
    tab.point_at(canvas(), 450.0, 200.0 + pixels)
    tab.pointer_up()
    expect_flight_of(tab, frames)
  }
}

// Hiding a tab is how these tests take the focus from its window.
test "leaving the window drops a held key's pull, and its repeats don't pick it up again" {
  tab = open_game()
  tab.key_down("space")
  wait(300ms)
  expect tab.count(css("canvas.held")) == 1
  tab.hide()
  tab.show()
  expect tab.count(css("canvas.held")) == 0
  tab.key_repeat("space")
  tab.key_up("space")
  wait(1s)
  expect total(tab) == "1"
  tab.press("space")
  wait(1s)
  expect total(tab) == "3"
}

test "a key that's let go in another window doesn't keep the pointer from the board" {
  tab = open_game()
  tab.key_down("down")
  tab.hide()
  tab.show()
  fling(tab, 200.0)
  wait(1s)
  expect total(tab) == "3"
}

test "leaving the window drops a drag, even if the pointer then moves on" {
  tab = open_game()
  pull(tab, 100.0)
  tab.hide()
  tab.show()
  tab.point_at(canvas(), 480.0, 700.0)
  tab.pointer_up()
  wait(1s)
  expect total(tab) == "1"
  fling(tab, 200.0)
  wait(1s)
  expect total(tab) == "3"
}
