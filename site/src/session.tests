import random
import test_tabs { BrowserTab, css, open_tab, wait }
import ./player { fling, open_game, total }

with test_tabs

fn saved(tab: BrowserTab) -> Text? { tab.stored(:local, "progress") }

fn save_of(throws: Int) -> Text { "\{\"throws\":{throws}}" }

pub fn open_second_tab() -> BrowserTab {
  tab = open_tab("/")
  tab.set_frame_rate(10)
  wait(200ms)
  tab
}

fn tap_and_land(tab: BrowserTab) {
  tab.press("down")
  wait(800ms)
}

test "a reload takes back a throw that's still rising, and keeps one that has split" {
  set_time_limit(120s)
  (time, throws, in_the_air, next) = each((200ms, 2, "7", "15"), (700ms, 3, "15", "31"))
  tab = open_game(square: 3)
  fling(tab, 200.0)
  wait(time)
  expect total(tab) == in_the_air and saved(tab) == save_of(throws)
  tab.reload()
  wait(1s)
  expect total(tab) == in_the_air
  tap_and_land(tab)
  expect total(tab) == next and saved(tab) == save_of(throws + 1)
}

test "a reload during a look keeps the count, and the next look has more watchers" {
  tab = open_game(square: 40)
  fling(tab, 100.0)
  wait(1s)
  expect total(tab) == "2,199,023,255,551" and tab.is_visible("9 of them are looking at you.")
  tab.reload()
  expect total(tab) == "2,199,023,255,551"
  fling(tab, 100.0)
  expect tab.is_visible("10 of them are looking at you.")
}

test "looks after the ending are saved too, so that a reload doesn't repeat one" {
  tab = open_game(square: 65)
  fling(tab, 10.0)
  wait(2500ms)
  expect saved(tab) == `{"throws":65}`
  tab.reload()
  expect tab.is_visible("Take the grain")
}

test "two tabs play separately, and the farther game is kept" {
  set_time_limit(120s)
  first = open_game()
  second = open_second_tab()
  tap_and_land(first)
  tap_and_land(first)
  expect (total(first), total(second)) == ("7", "1")
  tap_and_land(second)
  expect (total(first), total(second)) == ("7", "3")
  second.reload()
  expect total(second) == "7"
}

test "one twang in a forgotten tab doesn't erase a long game" {
  set_time_limit(120s)
  forgotten = open_game()
  forgotten.store(:local, "progress", `{"throws":60}`, is_heard: each(true, false))
  tap_and_land(forgotten)
  expect total(forgotten) == "3"
  expect saved(forgotten) == `{"throws":60}`
}

test "whatever two tabs do, the save is the farthest that either has got since a sweep" {
  set_time_limit(180s)
  var rng = random.new(each(1, 2))
  tabs = [open_game(), open_second_tab()]
  for tab in tabs {
    tab.resize(400, 400)
    tab.set_frame_rate(4)
  }

  var farthest = 0
  for _ in 0..20 {
    tab = tabs[rng.below(2)]
    match rng.below(8) {
      0 => tab.reload()
      1 if total(tab) != "1" => {
        tab.click("Start over")
        tab.click("Sweep it away")
        farthest = 0
      }
      else => {
        throwers = tabs.filter(it => it == tab or rng.chance(0.3))
        for thrower in throwers {
          farthest = max(farthest, thrower.count(css(".filled")))
          thrower.press("down")
        }

        wait(1500ms)
      }
    }

    expect saved(tab) == save_of(farthest)
  }
}

test "if two tabs have rice in the air at once, the farther is kept though it lands first" {
  set_time_limit(120s)
  slow = open_game(square: 9)
  quick = open_second_tab()
  quick.press("down")
  wait(1s)

  // The flight that begins first takes 1,254 ms, and the other takes 840.
  fling(slow, 200.0)
  quick.press("down")
  wait(1s)
  expect saved(quick) == `{"throws":10}`
  wait(500ms)
  expect saved(quick) == `{"throws":10}`
  expect (total(slow), total(quick)) == ("1,023", "2,047")
}

test "starting over in one tab leaves the other's game and its flight alone" {
  set_time_limit(120s)
  playing = open_game(square: 3)
  other = open_second_tab()
  other.click("Start over")
  fling(playing, 200.0)
  other.click("Sweep it away")
  expect saved(other) == `{"throws":0}`
  wait(1s)
  expect (total(playing), total(other)) == ("15", "1") and saved(other) == `{"throws":3}`
}

test "muting, a poke, a refused sweep and leaving don't touch the save" {
  tab = open_game(square: 3)
  tab.store(:local, "progress", `{"throws":20}`)
  tab.click("Mute")
  fling(tab, 0.0)
  tab.click("Start over")
  tab.press("escape")
  wait(500ms)
  expect total(tab) == "7"
  tab.hide()
  tab.show()
  tab.reload()
  expect saved(tab) == `{"throws":20}`
}

test "if the game can't be saved, the player is told and can play on" {
  set_time_limit(120s)
  notice = "couldn't be saved on this device"
  tab = open_game(square: 3)
  tap_and_land(tab)
  expect not tab.has_text(css("body"), notice)
  tab.set_storage_full(true)
  tap_and_land(tab)
  expect tab.has_text(css("body"), notice)
  tab.click("Dismiss")
  tap_and_land(tab)
  expect total(tab) == "63" and not tab.has_text(css("body"), notice)
  tab.set_storage_full(false)
  tap_and_land(tab)
  expect saved(tab) == save_of(6)
}
