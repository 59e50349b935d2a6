import random
import test_tabs { BrowserTab, css, wait }
import ./testing/picture { colors, court_at, frame_of, outlines }
import ./testing/player {
  book_button, fling, full_count, make_frames_cheap, open_game, open_second_tab, pull, sweep,
  tap_and_land, total,
}
import ./testing/saves { saved_throws, stored_rice }

with test_tabs

test "a reload takes back a throw that's still rising, and keeps one that has split" {
  set_time_limit(120s)
  (time, throws, in_the_air, next) = each((200ms, 2, "7", "15"), (700ms, 3, "15", "31"))
  tab = open_game(square: 3)
  fling(tab, 200.0)
  wait(time)
  expect total(tab) == in_the_air and saved_throws(tab) == throws
  tab.reload()
  wait(1s)
  expect total(tab) == in_the_air
  tap_and_land(tab)
  expect total(tab) == next and saved_throws(tab) == throws + 1
}

test "a reload during a look keeps the count, and the next look has more watchers" {
  tab = open_game(square: 40)
  fling(tab, 100.0)
  wait(1s)
  expect total(tab) == "2,199,023,255,551" and tab.is_visible("9 of them are looking at you.")
  tab.reload()
  expect total(tab) == "2,199,023,255,551"
  fling(tab, 100.0)
  expect tab.is_visible("10 of them are looking at you.")
}

test "looks after the ending are saved too, so that a reload doesn't repeat one" {
  tab = open_game(square: 65)
  fling(tab, 10.0)
  wait(2500ms)
  expect stored_rice(tab) == `{"throws":65,"began":0}`
  tab.reload()
  expect tab.is_visible("Take the grain")
}

test "two tabs play separately, and the farther game is kept" {
  set_time_limit(120s)
  first = open_game()
  second = open_second_tab()
  tap_and_land(first)
  tap_and_land(first)
  expect (total(first), total(second)) == ("7", "1")
  tap_and_land(second)
  expect (total(first), total(second)) == ("7", "3")
  second.reload()
  expect total(second) == "7"
}

test "one twang in a forgotten tab doesn't erase a long game" {
  set_time_limit(120s)
  forgotten = open_game()
  forgotten.store(:local, "progress", `{"throws":60}`, is_heard: each(true, false))
  tap_and_land(forgotten)
  expect total(forgotten) == "3"
  expect stored_rice(forgotten) == `{"throws":60}`
}

test "whatever two tabs do, the save is the farthest that either has got since a sweep" {
  set_time_limit(180s)
  var rng = random.new(each(1, 2))
  tabs = [open_game(), open_second_tab()]
  for tab in tabs { make_frames_cheap(tab) }
  var farthest = 0
  for _ in 0..20 {
    tab = tabs[rng.below(2)]
    match rng.below(8) {
      0 => tab.reload()
      1 if total(tab) != "1" => {
        sweep(tab)
        farthest = 0
      }
      else => {
        throwers = tabs.filter(it => it == tab or rng.chance(0.3))
        for thrower in throwers {
          farthest = max(farthest, thrower.count(css(".filled")))
          thrower.press("down")
        }

        wait(1500ms)
      }
    }

    expect saved_throws(tab) == farthest
  }
}

test "if two tabs have rice in the air at once, the farther is kept though it lands first" {
  set_time_limit(120s)
  slow = open_game(square: 9)
  quick = open_second_tab()
  quick.press("down")
  wait(1s)

  // The flight that begins first takes 1,254 ms, and the other takes 840.
  fling(slow, 200.0)
  quick.press("down")
  wait(1s)
  expect saved_throws(quick) == 10
  wait(500ms)
  expect saved_throws(quick) == 10
  expect (total(slow), total(quick)) == ("1,023", "2,047")
}

test "starting over in one tab lets the other's flight play out, and doesn't save it" {
  set_time_limit(120s)
  playing = open_game(square: 3)
  other = open_second_tab()
  other.click("Start over")
  fling(playing, 200.0)
  other.click("Sweep it away")
  expect saved_throws(other) == 0
  wait(700ms)
  expect (total(playing), total(other)) == ("15", "1") and saved_throws(other) == 0
  wait(300ms)
  expect (total(playing), total(other)) == ("1", "1") and saved_throws(other) == 0
}

test "muting, a poke, a refused sweep and leaving don't touch the save" {
  tab = open_game(square: 3)
  tab.store(:local, "progress", `{"throws":20}`)
  tab.click("Mute")
  fling(tab, 0.0)
  tab.click("Start over")
  tab.press("escape")
  wait(500ms)
  expect total(tab) == "7"
  tab.hide()
  tab.show()
  tab.reload()
  expect stored_rice(tab) == `{"throws":20}`
}

test "if the game can't be saved, the player is told and can play on" {
  set_time_limit(120s)
  notice = "couldn't be saved on this device"
  tab = open_game(square: 3)
  tap_and_land(tab)
  expect not tab.has_text(css("body"), notice)
  tab.set_storage_full(true)
  tap_and_land(tab)
  expect tab.has_text(css("body"), notice)
  tab.click("Dismiss")
  tap_and_land(tab)
  expect total(tab) == "63" and not tab.has_text(css("body"), notice)
  tab.set_storage_full(false)
  tap_and_land(tab)
  expect saved_throws(tab) == 6
}

test "a finished game in another tab gives way to the new one, and they then play separately" {
  set_time_limit(120s)
  a = open_game(square: 65, met: [1, 2, 3, 4, 5])
  b = open_second_tab()
  b.click("Take the grain")
  expect total(a) == "1"
  for _ in 0..3 { tap_and_land(b) }
  tap_and_land(a)
  expect (total(a), total(b)) == ("3", "15")
  for tab in [a, b] {
    tab.reload()
    expect total(tab) == "15" and book_button(tab) == "Met 5 of 64"
  }
}

fn copy_saves_unheard(from: BrowserTab, to: BrowserTab) {
  for key in ["progress", "book"] {
    to.store(:local, key, from.stored(:local, key), is_heard: false)
  }
}

test "a tab that missed a new game takes it up at a landing, or in place of the grain" {
  set_time_limit(120s)
  (is_thrown, is_grain_taken) = each((true, false), (false, true), (true, true))
  (a, b) = (open_game(square: 65), open_game(square: 65, browser: "other"))
  b.click("Take the grain")
  for _ in 0..3 { tap_and_land(b) }
  copy_saves_unheard(b, a)
  if is_thrown { a.press("down") }
  wait(1s)
  expect total(a) == full_count and stored_rice(a) == stored_rice(b)
  if is_grain_taken { a.click("Take the grain") } else { wait(1500ms) }
  expect total(a) == "15" and stored_rice(a) == stored_rice(b)
  a.reload()
  expect total(a) == "15"
}

test "a look plays out untouched before its tab takes up a new game" {
  set_time_limit(120s)
  a = open_game(square: 40)
  b = open_second_tab()
  (frame, edges) = (frame_of(a), outlines(court_at(40, 480.0)))
  fling(a, 200.0)
  wait(1s)
  first_sight = colors(a, frame, edges)
  sweep(b)
  wait(3700ms)
  expect colors(a, frame, edges) == first_sight

  // It lands at 5,412 ms.
  wait(700ms)
  expect total(a) == "2,199,023,255,551"
  wait(100ms)
  expect total(a) == "1"
  for tab in [a, b] {
    tab.reload()
    expect total(tab) == "1"
  }
}

test "a pull is dropped when its tab takes up a new game" {
  set_time_limit(120s)
  (is_by_key, is_in_flight) = (each(false, true), each(false, true))
  (a, b) = (open_game(square: 3), open_game(square: 3, browser: "other"))
  sweep(b)
  if is_in_flight { fling(a, 200.0) }
  if is_by_key { a.key_down("space") } else { pull(a, 100.0) }
  a.store(:local, "progress", stored_rice(b))
  wait(1s)
  expect total(a) == "1" and a.count(css("canvas.held")) == 0
  if is_by_key { a.key_up("space") } else { a.pointer_up() }
  wait(1s)
  expect total(a) == "1"
  tap_and_land(a)
  expect total(a) == "3"
}

test "a yes to starting over begins a new game, even over one that's dated in the future" {
  set_time_limit(120s)
  future = `{"throws":9,"began":9000000000000}`
  (stale, other) = (open_game(square: 3), open_game(square: 1, browser: "other"))
  stale.store(:local, "progress", future, is_heard: false)
  other.store(:local, "progress", future)
  expect (total(stale), total(other)) == ("7", "1,023")
  sweep(stale)
  other.store(:local, "progress", stored_rice(stale))
  expect (total(stale), total(other)) == ("1", "1")
}

test "a game that's begun after the save was lost is still newer than any before it" {
  set_time_limit(120s)
  (earlier, later) = (open_game(square: 65), open_game(square: 65, browser: "other"))
  earlier.click("Take the grain")
  tap_and_land(earlier)
  later.click("Take the grain")
  copy_saves_unheard(later, earlier)
  tap_and_land(earlier)
  expect total(earlier) == "1" and stored_rice(earlier) == stored_rice(later)
}

test "a new game that couldn't be saved plays on, and is saved at a later throw" {
  set_time_limit(120s)
  tab = open_game(square: 65)
  tab.set_storage_full(true)
  tab.click("Take the grain")
  tap_and_land(tab)
  expect total(tab) == "3" and saved_throws(tab) == 64
  tab.set_storage_full(false)
  tap_and_land(tab)
  expect total(tab) == "7" and saved_throws(tab) == 2
}

test "a tab that takes up a game it had missed takes up the erased book too" {
  set_time_limit(120s)
  (a, b) = (open_game(square: 65, met: [1, 2]), open_game(square: 65, browser: "other"))
  sweep(b)
  copy_saves_unheard(b, a)
  a.click("Take the grain")
  expect total(a) == "1" and book_button(a) == ""
}

test "a throw that couldn't be saved doesn't come back later to replace a new game" {
  set_time_limit(120s)
  (a, b) = (open_game(square: 3), open_game(square: 3, browser: "other"))
  a.set_storage_full(true)
  tap_and_land(a)
  sweep(b)
  a.set_storage_full(false)
  a.store(:local, "progress", stored_rice(b), is_heard: each(true, false))
  a.hide()
  wait(10s)
  a.show()
  a.reload()
  expect total(a) == "1" and stored_rice(a) == stored_rice(b)
}
