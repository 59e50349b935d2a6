// The guest book, across reloads, tabs and games.
import test_tabs { css, wait }
import ./testing/picture { watchers }
import ./testing/player {
  begin_look, book_button, fling, open_game, open_second_tab, press_face, sweep, total,
}
import ./testing/saves { book_of, stored_book, stored_rice }

with test_tabs

test "two tabs with rice in the air each meet someone, and the book has both" {
  set_time_limit(120s)
  tabs = [open_game(square: 34), open_second_tab()]
  for tab in tabs { fling(tab, 200.0) }
  wait(800ms)
  for i, tab in tabs { press_face(tab, watchers(tab, 34)[i]) }
  for tab in tabs {
    expect book_button(tab) == "Met 2 of 64"
    tab.reload()
    expect book_button(tab) == "Met 2 of 64"
  }
}

test "a tab that was frozen keeps the others' meetings, and doesn't undo their erasure" {
  set_time_limit(120s)
  (missed, expected) = each(
    (book_of([1, 2]), book_of([1, 2, 27])),
    (book_of([2], edition: 1), book_of([2, 27], edition: 1)),
  )
  tab = open_game(square: 32, met: [1])
  begin_look(tab)
  tab.store(:local, "book", missed, is_heard: false)
  press_face(tab, watchers(tab, 32)[0])
  expect stored_book(tab) == expected
}

test "a damaged book costs no rice, and keeps whoever can be made out" {
  set_time_limit(120s)
  (text, count) = each(("\{oh", 0), (`{"met":7}`, 0), (`{"met":[5,5,64,-1,9]}`, 2))
  tab = open_game(square: 40)
  tab.store(:local, "book", text, is_heard: false)
  tab.reload()
  expect total(tab) == "1,099,511,627,775" and book_button(tab) == "Met {count} of 64"
}

test "an open tab puts back a book that's lost or overwritten" {
  tab = open_game(met: [1, 2])
  tab.store(:local, "book", none)
  expect stored_book(tab) == book_of([1, 2])
  tab.store(:local, "book", book_of([1, 3]))
  expect stored_book(tab) == book_of([1, 2, 3]) and book_button(tab) == "Met 3 of 64"
}

test "saving a book of any size leaves the saved rice alone" {
  set_time_limit(120s)
  tab = open_game(square: 40)
  for count in 1..=64 {
    // The tab has to save the book again, since this one lacks all whom it knew.
    tab.store(:local, "book", book_of([count - 1]))
    expect stored_book(tab) == book_of(List.filled_by(count, it => it))
    expect stored_rice(tab) == `{"throws":39}`
  }
}

test "a meeting that can't be saved brings a notice, and is saved at a later throw" {
  set_time_limit(120s)
  tab = open_game(square: 32)
  begin_look(tab)
  tab.set_storage_full(true)
  press_face(tab, watchers(tab, 32)[0])
  expect tab.has_text(css("body"), "couldn't be saved") and book_button(tab) == "Met 1 of 64"
  tab.set_storage_full(false)
  wait(5s)
  tab.press("down")
  expect stored_book(tab) == book_of([27])
}

test "taking the grain keeps the book, and only a yes to starting over erases it" {
  set_time_limit(120s)
  tab = open_game(square: 65, met: [1, 2, 3, 4, 5])
  tab.click("Take the grain")
  expect total(tab) == "1" and book_button(tab) == "Met 5 of 64"
  tab.click("Start over")
  expect tab.has_text(css("dialog"), "erases the guest book")
  tab.click("Cancel")
  tab.reload()
  expect book_button(tab) == "Met 5 of 64"
  sweep(tab)
  expect book_button(tab) == "" and tab.is_disabled("Start over")
  tab.reload()
  expect book_button(tab) == ""
}

test "starting over empties the book of a tab that's still open, even in the middle of a look" {
  set_time_limit(120s)
  playing = open_game(square: 32, met: [1, 2])
  other = open_second_tab()
  begin_look(playing)
  sweep(other)
  other.close()
  expect book_button(playing) == "Met 0 of 64" and total(playing) == "8,589,934,591"
  press_face(playing, watchers(playing, 32)[0])
  expect stored_book(playing) == book_of([27], edition: 1)
  wait(5s)
  expect book_button(playing) == "Met 1 of 64" and total(playing) == "1"
}
