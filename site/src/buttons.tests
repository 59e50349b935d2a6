// Which presses a button takes, and which it leaves to the board.
import test_tabs { BrowserTab, wait }
import ./player { open_game, total }

with test_tabs

const full_count = "18,446,744,073,709,551,615"

// Presses the mouse on a button, drags it `down` pixels, and lets go.
fn slide_off(tab: BrowserTab, button: Str, down: F64) {
  tab.point_at(button, 10.0, 10.0)
  tab.pointer_down()
  tab.point_at(button, 10.0, 10.0 + down)
  tab.pointer_up()
}

test "after sliding off the grain the space bar throws, and after Tab it takes the grain" {
  set_time_limit(120s)
  tab = open_game(square: 65)
  tab.resize(1366, 768)
  slide_off(tab, "Take the grain", 200.0)
  tab.key_down("space")
  wait(500ms)
  tab.key_up("space")
  wait(1s)
  expect total(tab) == full_count
    and tab.is_visible("It is looking at you. It has something for you.")
  tab.reload()
  expect total(tab) == full_count
  tab.press("tab")
  expect tab.is_focused("Take the grain")
  tab.press(each("space", "enter"))
  expect total(tab) == "1"
}

test "a tap takes the grain" {
  tab = open_game(square: 65)
  tab.tap("Take the grain")
  expect total(tab) == "1"
}
