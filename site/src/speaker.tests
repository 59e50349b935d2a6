import test_tabs { wait }
import ./player { fling, open_game }

data Listener { sounds: Int = 0, hushes: Int = 0 }

Listener is Speaker {
  fn play(edit self, notes: [Note]) { @sounds += min(notes.size, 1) }
  fn hush(edit self) { @hushes += 1 }
}

with test_tabs, Speaker = Listener {}

test "a throw is heard leaving, splitting and landing" {
  fling(open_game(), 100.0)
  wait(2s)
  expect Speaker.sounds == 3
}

test "muting cuts the sound off, and it stays off after a reload" {
  tab = open_game()
  tab.click("Mute")
  expect Speaker.hushes == 1
  tab.reload()
  fling(tab, 100.0)
  wait(2s)
  expect Speaker.sounds == 0

  tab.click("Unmute")
  fling(tab, 100.0)
  wait(2s)
  expect Speaker.sounds == 3
}
