// The guest book's save, in one tab. tabs.tests has several.
import test_tabs { css, wait }
import ./testing/picture { watchers }
import ./testing/player {
  begin_look, book_button, open_game, press_face, sweep, tap_and_land, total,
}
import ./testing/saves { book_of, stored_book, stored_rice }
import ./testing/timing { until_landed }

with test_tabs

test "a damaged book costs no rice, and keeps whoever can be made out" {
  set_time_limit(120s)
  (text, count) = each(("\{oh", 0), (`{"met":7}`, 0), (`{"met":[5,5,64,-1,9]}`, 2))
  tab = open_game(square: 40)
  tab.store(:local, "book", text, is_heard: false)
  tab.reload()
  expect total(tab) == "1,099,511,627,775" and book_button(tab) == "Met {count} of 64"
}

test "saving a book of any size leaves the saved rice alone" {
  set_time_limit(120s)
  tab = open_game(square: 40)
  for count in 1..=64 {
    // The tab has to save the book again, since this one lacks all whom it knew.
    tab.store(:local, "book", book_of([count - 1]))
    expect stored_book(tab) == book_of(List.filled_by(count, it => it))
    expect stored_rice(tab) == `{"throws":39}`
  }
}

test "a meeting that can't be saved brings a notice, and is saved at a later throw" {
  set_time_limit(120s)
  tab = open_game(square: 32)
  begin_look(tab)
  tab.set_storage_full(true)
  press_face(tab, watchers(tab, 32)[0])
  expect tab.has_text(css("body"), "couldn't be saved") and book_button(tab) == "Met 1 of 64"
  tab.set_storage_full(false)
  wait(until_landed)
  tab.press("down")
  expect stored_book(tab) == book_of([27])
}

test "taking the grain keeps a friend who couldn't be saved, and a later throw saves them" {
  set_time_limit(120s)
  tab = open_game(square: 65)
  tab.set_storage_full(true)
  begin_look(tab)
  press_face(tab, watchers(tab, 65)[0])
  wait(until_landed)
  tab.click("Take the grain")
  expect total(tab) == "1" and book_button(tab) == "Met 1 of 64" and stored_book(tab) is none
  tab.set_storage_full(false)
  tap_and_land(tab)
  tab.reload()
  expect total(tab) == "3" and book_button(tab) == "Met 1 of 64"
}

test "taking the grain keeps the book, and only a yes to starting over erases it" {
  set_time_limit(120s)
  tab = open_game(square: 65, met: [1, 2, 3, 4, 5])
  tab.click("Take the grain")
  expect total(tab) == "1" and book_button(tab) == "Met 5 of 64"
  tab.click("Start over")
  expect tab.has_text(css("dialog"), "erases the guest book")
  tab.click("Cancel")
  tab.reload()
  expect book_button(tab) == "Met 5 of 64"
  sweep(tab)
  expect book_button(tab) == "" and tab.is_disabled("Start over")
  tab.reload()
  expect book_button(tab) == ""
}
