// The rice's save, in one tab. tabs.tests has several.
import test_tabs { css, wait }
import ./testing/player { book_button, caption, fling, full_count, open_game, tap_and_land, total }
import ./testing/saves { saved_throws, stored_rice }

with test_tabs

test "the rice is still there after a reload" {
  tab = open_game(square: 9)
  fling(tab, 100.0)
  wait(2s)
  tab.reload()
  expect total(tab) == "1,023"
}

test "a save that makes no sense gives a new game" {
  expect total(open_game(square: each(-4, 1_000_000_002))) == "1"
}

test "a save with a bad date or no end gives a new game, and costs no friends" {
  set_time_limit(120s)
  (text, count) = each(
    (`{"throws":39,"began":-1}`, "1"),
    (`{"throws":39,"began":"x"}`, "1"),
    (`{"throws":39`, "1"),
    (`{"throws":39,"began":5}`, "1,099,511,627,775"),
  )
  tab = open_game(square: 3, met: [1, 2, 3, 4, 5])
  tab.store(:local, "progress", text, is_heard: false)
  tab.reload()
  expect total(tab) == count and book_button(tab) == "Met 5 of 64"
}

test "a reload takes back a throw that's still rising, and keeps one that has split" {
  set_time_limit(120s)
  (time, throws, in_the_air, next) = each((200ms, 2, "7", "15"), (700ms, 3, "15", "31"))
  tab = open_game(square: 3)
  fling(tab, 200.0)
  wait(time)
  expect total(tab) == in_the_air and saved_throws(tab) == throws
  tab.reload()
  wait(1s)
  expect total(tab) == in_the_air
  tap_and_land(tab)
  expect total(tab) == next and saved_throws(tab) == throws + 1
}

test "a reload during a look keeps the count, and the next look has more watchers" {
  tab = open_game(square: 40)
  fling(tab, 100.0)
  wait(1s)
  expect total(tab) == "2,199,023,255,551" and tab.is_visible("9 of them are looking at you.")
  tab.reload()
  expect total(tab) == "2,199,023,255,551"
  fling(tab, 100.0)
  expect tab.is_visible("10 of them are looking at you.")
}

test "looks after the ending are saved too, so that a reload doesn't repeat one" {
  tab = open_game(square: 65)
  fling(tab, 10.0)
  wait(2500ms)  // It lands at 1,992 ms.
  expect stored_rice(tab) == `{"throws":65,"began":0}`
  tab.reload()
  expect tab.is_visible("Take the grain")
}

test "a throw of a full board is saved as its grains split, and not before" {
  tab = open_game(square: 65)
  fling(tab, 200.0)
  wait(300ms)
  expect saved_throws(tab) == 64
  wait(700ms)  // It splits at 656 ms.
  expect saved_throws(tab) == 65 and caption(tab).contains("looking at you")
  tab.reload()
  expect total(tab) == full_count and tab.is_visible("Take the grain")
}

test "muting, a poke, a refused sweep and leaving don't touch the save" {
  tab = open_game(square: 3)
  tab.store(:local, "progress", `{"throws":20}`)
  tab.click("Mute")
  fling(tab, 0.0)
  tab.click("Start over")
  tab.press("escape")
  wait(500ms)
  expect total(tab) == "7"
  tab.hide()
  tab.show()
  tab.reload()
  expect stored_rice(tab) == `{"throws":20}`
}

test "if the game can't be saved, the player is told and can play on" {
  set_time_limit(120s)
  notice = "couldn't be saved on this device"
  tab = open_game(square: 3)
  tap_and_land(tab)
  expect not tab.has_text(css("body"), notice)
  tab.set_storage_full(true)
  tap_and_land(tab)
  expect tab.has_text(css("body"), notice)
  tab.click("Dismiss")
  tap_and_land(tab)
  expect total(tab) == "63" and not tab.has_text(css("body"), notice)
  tab.set_storage_full(false)
  tap_and_land(tab)
  expect saved_throws(tab) == 6
}

test "a new game that couldn't be saved plays on, and is saved at a later throw" {
  set_time_limit(120s)
  tab = open_game(square: 65)
  tab.set_storage_full(true)
  tab.click("Take the grain")
  tap_and_land(tab)
  expect total(tab) == "3" and saved_throws(tab) == 64
  tab.set_storage_full(false)
  tap_and_land(tab)
  expect total(tab) == "7" and saved_throws(tab) == 2
}
