// Meeting the courtiers by keyboard.
import test_tabs { BrowserTab, css, wait }
import ./rules/cast { person }
import ./testing/picture {
  bridge, colors, frame_of, garlanded, giant_has_garland, marigold, watchers,
}
import ./testing/player { begin_look, book_button, name_shown, open_game, postscript, total }
import ./testing/timing { look_frame, until_falling, until_landed }

with test_tabs

fn meet_strangers(tab: BrowserTab, count: Int) {
  for _ in 0..count {
    tab.press("right")
    tab.press("enter")
  }
}

test "the keys meet all three watchers, who are kept by a reload and then wear garlands" {
  set_time_limit(120s)
  tab = open_game(square: 34)
  begin_look(tab)
  meet_strangers(tab, 4)
  expect book_button(tab) == "Met 3 of 64"
  tab.reload()
  expect book_button(tab) == "Met 3 of 64" and total(tab) == "34,359,738,367"
  begin_look(tab)
  expect garlanded(tab, 35) == watchers(tab, 34).map(it => Int(it.stance.courtier)).sorted()
}

test "Enter meets nobody until an arrow has marked them, and the last one met gets their line" {
  set_time_limit(120s)
  tab = open_game(square: 34)
  begin_look(tab)
  tab.press("enter")
  expect name_shown(tab) == "" and book_button(tab) == "Met 0 of 64"
  for name in ["Roxana", "Dalia"] {
    meet_strangers(tab, 1)
    expect name_shown(tab) == name
  }

  wait(until_landed)
  expect postscript(tab) == "Dalia, Head Cook. Had been planning noodles."
  expect not tab.has_text(css("header"), "Roxana") and book_button(tab) == "Met 2 of 64"
}

test "the marker rings the one whom Enter will meet, even if a button had the focus" {
  set_time_limit(120s)
  tab = open_game(square: 34)
  tab.focus("Mute")
  begin_look(tab)
  for key in ["left", "left", "left", "right"] { tab.press(key) }
  wait(look_frame)
  row = watchers(tab, 34)
  rings = colors(tab, frame_of(tab), row.map(it => bridge(it).moved(19.5, 0.0)))
  expect rings.map(it => it == marigold) == [false, true, false]
  tab.press("enter")
  expect name_shown(tab) == person(row[1].stance.courtier).name and tab.is_visible("Mute")
}

test "Enter meets nobody from a button, from behind the book or once the rice is falling" {
  set_time_limit(120s)
  tab = open_game(square: 34)
  begin_look(tab)
  tab.press("right")
  tab.press_in("Met 0 of 64", "enter")
  meet_strangers(tab, 1)
  tab.press("escape")
  tab.press("right")
  wait(until_falling)
  meet_strangers(tab, 1)
  expect book_button(tab) == "Met 0 of 64"
}

test "two looks at a full board meet everyone, and in the next the giant knows you" {
  set_time_limit(240s)
  tab = open_game(square: 64)
  for (strangers, button) in [(48, "Met 48 of 64"), (16, "Met 64 of 64")] {
    begin_look(tab)
    meet_strangers(tab, strangers)
    wait(look_frame)
    expect book_button(tab) == button and not giant_has_garland(tab)
    expect tab.is_visible("It is looking at you. It has something for you.")
    wait(4s)  // It lands while the key is held for the next look.
  }

  begin_look(tab)
  expect giant_has_garland(tab) and tab.is_visible("It is looking at you. It knows you.")
  expect total(tab) == "18,446,744,073,709,551,615"
}
