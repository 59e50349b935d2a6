// Hiding a tab is how these tests take the focus from its window.
import test_tabs { css, wait }
import ./testing/picture { canvas }
import ./testing/player { fling, open_game, pull, total }

with test_tabs

test "leaving the window drops a held key's pull, and its repeats don't pick it up again" {
  tab = open_game()
  tab.key_down("space")
  wait(300ms)
  expect tab.count(css("canvas.held")) == 1
  tab.hide()
  tab.show()
  expect tab.count(css("canvas.held")) == 0
  tab.key_repeat("space")
  tab.key_up("space")
  wait(1s)
  expect total(tab) == "1"
  tab.press("space")
  wait(1s)
  expect total(tab) == "3"
}

test "a key that's let go in another window doesn't keep the pointer from the board" {
  tab = open_game()
  tab.key_down("down")
  tab.hide()
  tab.show()
  fling(tab, 200.0)
  wait(1s)
  expect total(tab) == "3"
}

test "leaving the window drops a drag, even if the pointer then moves on" {
  tab = open_game()
  pull(tab, 100.0)
  tab.hide()
  tab.show()
  tab.point_at(canvas(), 480.0, 700.0)
  tab.pointer_up()
  wait(1s)
  expect total(tab) == "1"
  fling(tab, 200.0)
  wait(1s)
  expect total(tab) == "3"
}

test "no key pulls the board from behind the question about starting over" {
  tab = open_game(square: 3)
  tab.click("Start over")
  tab.press(each("down", "space"))
  wait(1s)
  expect total(tab) == "7"
}

test "after a click on Mute, the space bar still pulls the board and the sound stays off" {
  tab = open_game()
  tab.click("Mute")
  tab.press("space")
  wait(1s)
  expect total(tab) == "3" and tab.is_visible("Unmute")
}

const ways_to_click: List<List<Text>> = [
  ["Start over", "Cancel"],
  ["Start over", "Sweep it away"],
  ["Mute", "Unmute"],
  ["Take the grain"],
]

test "the space bar takes hold of the board after a click on any of the game's buttons" {
  set_time_limit(120s)
  tab = open_game(square: 65)
  for button in ways_to_click[each(0..4)] { tab.click(button) }
  wait(200ms)
  tab.key_down("space")
  expect tab.count(css("canvas.held")) == 1
}
