import test_tabs { wait }
import ./rules/music
import ./testing/picture { canvas, face_by_day, watchers }
import ./testing/player {
  bashir, begin_look, dalia, fling, greet, hold_at, name_shown, names, open_game, press_face, sweep,
  tap_and_land, total,
}

data Listener { sounds: Int = 0, chimes: Int = 0, hushes: Int = 0 }

Listener is Speaker {
  fn play(edit self, notes: [Note]) {
    @sounds += min(notes.size, 1)
    if notes == music.chime() { @chimes += 1 }
  }

  fn hush(edit self) { @hushes += 1 }
}

with test_tabs, Speaker = Listener {}

test "a throw is heard leaving, splitting and landing" {
  fling(open_game(), 100.0)
  wait(2s)
  expect Speaker.sounds == 3
}

test "muting cuts the sound off, and it stays off after a reload" {
  tab = open_game()
  tab.click("Mute")
  expect Speaker.hushes == 1
  tab.reload()
  fling(tab, 100.0)
  wait(2s)
  expect Speaker.sounds == 0

  tab.click("Unmute")
  fling(tab, 100.0)
  wait(2s)
  expect Speaker.sounds == 3
}

test "muting outlasts starting over" {
  tab = open_game(square: 5)
  tab.click("Mute")
  sweep(tab)
  tab.reload()
  expect total(tab) == "1" and tab.is_visible("Unmute")
  tap_and_land(tab)
  expect total(tab) == "3" and Speaker.sounds == 0
}

test "a first meeting chimes unless the page is muted, and a second never does" {
  is_muted = each(false, true)
  tab = open_game(square: 32)
  if is_muted { tab.click("Mute") }
  begin_look(tab)
  for _ in 0..2 {
    press_face(tab, watchers(tab, 32)[0])
    expect Speaker.chimes == if is_muted { 0 } else { 1 }
  }
}

test "a greeting is silent even if the finger slips, but a pull or a poke elsewhere still twangs" {
  set_time_limit(120s)
  tab = open_game(met: [bashir])
  for (pixels, sounds) in [(0.0, 0), (8.0, 0), (9.0, 3)] {
    face = face_by_day(tab, bashir)
    hold_at(tab, face)
    expect names(tab, bashir)
    tab.point_at(canvas(), face.x, face.y + pixels)
    tab.pointer_up()
    wait(1s)
    expect Speaker.sounds == sounds
  }

  greet(tab, dalia)
  expect Speaker.sounds == 4
}

test "a greeting in a look is silent too" {
  set_time_limit(120s)
  tab = open_game(square: 32, met: [bashir])
  begin_look(tab)
  before = Speaker.sounds
  press_face(tab, watchers(tab, 32)[0])
  expect name_shown(tab) == "Bashir" and Speaker.sounds == before
}
