// Which presses a button takes, and which it leaves to the board.
import test_tabs { BrowserTab, css, role, wait }
import ./testing/player { full_count, open_game, sweep, total }

with test_tabs

// Presses the mouse on a button, drags it `down` pixels, and lets go.
fn slide_off(tab: BrowserTab, button: Str, down: F64) {
  tab.point_at(button, 10.0, 10.0)
  tab.pointer_down()
  tab.point_at(button, 10.0, 10.0 + down)
  tab.pointer_up()
}

test "after sliding off the grain the space bar throws, and after Tab it takes the grain" {
  set_time_limit(120s)
  tab = open_game(square: 65)
  tab.resize(1366, 768)
  slide_off(tab, "Take the grain", 200.0)
  tab.key_down("space")
  wait(500ms)
  tab.key_up("space")
  wait(1s)
  expect total(tab) == full_count
    and tab.is_visible("It is looking at you. It has something for you.")
  tab.reload()
  expect total(tab) == full_count
  tab.press("tab")
  expect tab.is_focused("Take the grain")
  tab.press(each("space", "enter"))
  expect total(tab) == "1"
}

test "a tap takes the grain" {
  tab = open_game(square: 65)
  tab.tap("Take the grain")
  expect total(tab) == "1"
}

// Starts a press on a button and declines it. Tab may have left the focus on some button before.
fn decline(tab: BrowserTab, name: Str, focused: Str?, is_by_finger: Bool) {
  if focused is some(earlier) { tab.focus(role(:button, earlier)) }
  button = role(:button, name)
  down = if tab.bounding_box(button).y < 200.0 { 150.0 } else { -150.0 }
  if not is_by_finger { return slide_off(tab, button, down) }
  tab.finger_down(button, 10.0, 10.0)
  tab.finger_move(button, 10.0, 10.0 + down)
  tab.finger_up()
}

// The buttons that can be pressed now, by name. They're found afresh, to include any new one.
fn buttons_in(tab: BrowserTab, part: Str) -> List<Text> {
  var names = List<Text>()
  for word in tab.texts(css("{part} button:not([aria-label])")) { names.push(word) }
  for i in 1..=tab.count(css("{part} button")) {
    icon = css("{part} button[aria-label]:nth-of-type({i})")
    if tab.count(icon) > 0 { names.push(tab.name_of(icon)) }
  }

  expect names.size == tab.count(css("{part} button"))
  names
}

test "after any button is declined, the space bar takes hold of the board and presses nothing" {
  set_time_limit(120s)
  is_by_finger = each(false, true)
  tab = open_game(square: 65)

  // The notice of a failed save has a button too.
  tab.set_storage_full(true)
  tab.press("down")
  wait(3s)
  buttons = buttons_in(tab, "body")
  expect buttons.has("Dismiss") and buttons.has("Take the grain")
  for button in buttons {
    for focused in [none, some(button), some("Take the grain")] {
      decline(tab, button, focused, is_by_finger)
      tab.key_down("space")
      expect (button, tab.count(css("canvas.held"))) == (button, 1)
      tab.press("escape")
      tab.key_up("space")
      expect buttons_in(tab, "body") == buttons and total(tab) == full_count
    }
  }
}

test "after a dialog's button is declined, no key presses one or reaches the board" {
  set_time_limit(120s)
  (opener, is_by_finger) = (each("Start over", "Met 0 of 64"), each(false, true))
  tab = open_game(square: 65)
  tab.click(opener)
  wait(600ms)  // The dialog has then finished opening.
  buttons = buttons_in(tab, "dialog")
  for button in buttons {
    for focused in [none] + buttons.map(it => some(it)) {
      decline(tab, button, focused, is_by_finger)
      for key in ["space", "enter"] {
        tab.key_down(key)
        expect tab.count(css("canvas.held")) == 0
        tab.key_up(key)
        expect (button, tab.count(css("dialog[open]")), total(tab)) == (button, 1, full_count)
      }
    }
  }
}

test "no key pulls the board from behind the question about starting over" {
  tab = open_game(square: 3)
  tab.click("Start over")
  tab.press(each("down", "space"))
  wait(1s)
  expect total(tab) == "7"
}

test "after a click on Mute, the space bar still pulls the board and the sound stays off" {
  tab = open_game()
  tab.click("Mute")
  tab.press("space")
  wait(1s)
  expect total(tab) == "3" and tab.is_visible("Unmute")
}

const ways_to_click: List<List<Text>> = [
  ["Start over", "Cancel"],
  ["Start over", "Sweep it away"],
  ["Mute", "Unmute"],
  ["Take the grain"],
]

test "the space bar takes hold of the board after a click on any of the game's buttons" {
  set_time_limit(120s)
  tab = open_game(square: 65)
  for button in ways_to_click[each(0..4)] { tab.click(button) }
  wait(200ms)
  tab.key_down("space")
  expect tab.count(css("canvas.held")) == 1
}

test "the space bar pulls the board again after starting over" {
  tab = open_game(square: 5)
  sweep(tab)
  wait(200ms)
  tab.press("space")
  wait(1s)
  expect total(tab) == "3"
}

test "the space bar on a button presses it, and leaves the board alone" {
  tab = open_game(square: 3)
  tab.press_in("Start over", "space")
  wait(1s)
  expect tab.is_visible("Sweep away all the rice?")
  tab.click("Cancel")
  expect total(tab) == "7"
}
