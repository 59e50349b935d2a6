import test_tabs { BrowserTab, css, wait }
import ./rules/grains { double_on_paper }
import ./stage/geometry { Point }
import ./testing/picture { canvas }
import ./testing/player {
  caption, fling, hold_at, make_frames_cheap, open_game, pull, sweep, total,
}
import ./testing/timing { buried_tap_flight, daytime_tap_flight, early_tap_flight }

with test_tabs

test "pulling the board down and letting go fills the next square" {
  tab = open_game()
  expect tab.texts(css(".tally p")) == ["1 grain", "Square 1 of 64 holds 1"]
  pull(tab, 120.0)
  wait(2s)
  expect total(tab) == "1"
  tab.pointer_up()
  wait(1s)
  expect tab.texts(css(".tally p")) == ["3 grains", "Square 2 of 64 holds 2"]
  expect tab.count(css(".filled")) == 2
}

test "a click, a nudge or a push upward throws nothing" {
  tab = open_game()
  for pixels in [0.0, 6.0, -150.0] {
    fling(tab, pixels)
    wait(1s)
  }

  expect total(tab) == "1"
}

test "twanging the board while the rice is in the air doesn't throw it twice" {
  tab = open_game()
  fling(tab, 200.0)
  wait(300ms)
  fling(tab, 200.0)
  wait(3s)
  expect total(tab) == "3"
}

test "a pull that begins during a flight can throw once the rice is down" {
  tab = open_game()
  fling(tab, 200.0)
  pull(tab, 200.0)
  wait(1s)
  tab.pointer_up()
  wait(1s)
  expect total(tab) == "7"
}

test "the space bar and the down arrow each throw once, however long they repeat" {
  tab = open_game()
  for key in ["space", "down"] {
    tab.key_down(key)
    wait(300ms)
    tab.key_repeat(key)
    tab.key_up(key)
    wait(1s)
  }

  expect total(tab) == "7"
}

test "a key pulls nothing with Ctrl, Alt or Meta, but it does with Shift" {
  tab = open_game(square: 3)
  for keys in ["ctrl+space", "alt+down", "meta+down"] {
    tab.press(keys)
    wait(early_tap_flight)
    expect total(tab) == "7"
  }

  tab.press("shift+space")
  wait(early_tap_flight)
  expect total(tab) == "15"
}

test "Escape drops a pull, and the next one works" {
  tab = open_game()
  pull(tab, 200.0)
  tab.press("escape")
  tab.pointer_up()
  wait(1s)
  expect total(tab) == "1"
  fling(tab, 200.0)
  wait(1s)
  expect total(tab) == "3"
}

test "a touch that's interrupted throws nothing, and the next one works" {
  tab = open_game()
  tab.finger_down(canvas(), 480.0, 400.0)
  tab.finger_move(canvas(), 480.0, 600.0)
  tab.cancel_touch()
  wait(1s)
  expect total(tab) == "1"
  fling(tab, 200.0)
  wait(1s)
  expect total(tab) == "3"
}

test "neither a second finger nor a key can let go for the first finger" {
  tab = open_game()
  tab.finger_down(canvas(), 480.0, 400.0)
  tab.finger_move(canvas(), 480.0, 600.0)
  tab.finger_down(canvas(), 700.0, 400.0, finger: 2)
  tab.finger_up(finger: 2)
  tab.press("space")
  wait(1s)
  expect total(tab) == "1"
  tab.finger_up()
  wait(1s)
  expect total(tab) == "3"
}

test "starting over asks first, and then ends even a flight" {
  tab = open_game(square: 40)
  tab.click("Start over")
  tab.click("Cancel")
  expect total(tab) == "1,099,511,627,775"

  fling(tab, 200.0)
  sweep(tab)
  wait(6s)
  expect total(tab) == "1"
  tab.reload()
  expect total(tab) == "1"
}

test "the space bar pulls the board again after starting over" {
  tab = open_game(square: 5)
  sweep(tab)
  wait(200ms)
  tab.press("space")
  wait(1s)
  expect total(tab) == "3"
}

test "the space bar on a button presses it, and leaves the board alone" {
  tab = open_game(square: 3)
  tab.press_in("Start over", "space")
  wait(1s)
  expect tab.is_visible("Sweep away all the rice?")
  tab.click("Cancel")
  expect total(tab) == "7"
}

test "a whole game shows every count exactly, and ends with a grain for the next" {
  set_time_limit(300s)
  tab = open_game()
  make_frames_cheap(tab)
  var here = "1", in_all = "1"
  for square in 2..=64 {
    tab.press("space")
    wait(if square < 20 { daytime_tap_flight } else { buried_tap_flight })
    (here, in_all) = (double_on_paper(here, 0), double_on_paper(in_all, 1))
    expect tab.texts(css(".tally p")) == ["{in_all} grains", "Square {square} of 64 holds {here}"]
    expect tab.count(css(".filled")) == square
  }

  expect not tab.is_visible("Take the grain")

  tab.press("space")
  wait(buried_tap_flight)
  expect total(tab) == "18,446,744,073,709,551,615"
  tab.reload()
  expect caption(tab) == "They kept one grain back. It's for your first square."
  tab.click("Take the grain")
  expect total(tab) == "1"
  tab.press("space")
  wait(daytime_tap_flight)
  expect total(tab) == "3"
}

// The plaque counts the watchers from a buried throw until its landing. A frame takes 100 ms.
fn expect_flight_of(tab: BrowserTab, frames: Int) {
  wait(100ms * (frames - 1))
  expect caption(tab).contains("looking at you")
  wait(100ms)
  expect not caption(tab).contains("looking at you")
}

test "a key throws by how long it was held" {
  set_time_limit(120s)
  tab = open_game(square: 40)
  tab.resize(400, 400)

  // These are pulls of 12, 60 and 100, and each point adds 36 ms to a flight of 1,812.
  for (held, frames) in [(0ms, 23), (600ms, 40), (1500ms, 55)] {
    tab.key_down("space")
    wait(held)
    tab.key_repeat("space")
    tab.key_up("space")
    expect_flight_of(tab, frames)
  }
}

test "a drag throws by where it ends, and a short window needs less of one" {
  set_time_limit(120s)
  tab = open_game(square: 40)
  tab.resize(600, 464)

  // This canvas is 400 pixels tall, so these are pulls of 25, 50 and 100.
  for (pixels, frames) in [(30.0, 28), (60.0, 37), (120.0, 55)] {
    hold_at(tab, Point(300.0, 200.0))
    tab.point_at(canvas(), 300.0, 390.0)
    tab.point_at(canvas(), 450.0, 200.0 + pixels)
    tab.pointer_up()
    expect_flight_of(tab, frames)
  }
}

test "the board still throws after some random fumbling" {
  set_time_limit(240s)
  tab = open_game(square: each(2, 32))
  make_frames_cheap(tab)
  tab.run_random_steps(25)
  tab.press("escape")
  wait(6s)
  filled = tab.count(css(".filled"))
  tab.press("down")
  wait(3s)
  expect tab.count(css(".filled")) == filled + 1
}
