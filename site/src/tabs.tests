// Several tabs at once: in the same game, after one has begun a new game, and sharing the book.
import random
import test_tabs { BrowserTab, css, wait }
import ./testing/picture { colors, court_at, frame_of, outlines, watchers }
import ./testing/player {
  begin_look, book_button, fling, full_count, make_frames_cheap, open_game, open_second_tab,
  press_face, pull, sweep, tap_and_land, total,
}
import ./testing/saves { book_of, saved_throws, stored_book, stored_rice }
import ./testing/timing { buried_tap_flight, daytime_tap_flight, until_landed }

with test_tabs

test "two tabs play separately, and the farther game is kept" {
  set_time_limit(120s)
  first = open_game()
  second = open_second_tab()
  tap_and_land(first)
  tap_and_land(first)
  expect (total(first), total(second)) == ("7", "1")
  tap_and_land(second)
  expect (total(first), total(second)) == ("7", "3")
  second.reload()
  expect total(second) == "7"
}

test "one twang in a forgotten tab doesn't erase a long game" {
  set_time_limit(120s)
  forgotten = open_game()
  forgotten.store(:local, "progress", `{"throws":60}`, is_heard: each(true, false))
  tap_and_land(forgotten)
  expect total(forgotten) == "3"
  expect stored_rice(forgotten) == `{"throws":60}`
}

test "whatever two tabs do, the save is the farthest that either has got since a sweep" {
  set_time_limit(180s)
  var rng = random.new(each(1, 2))
  tabs = [open_game(), open_second_tab()]
  for tab in tabs { make_frames_cheap(tab) }
  var farthest = 0
  for _ in 0..20 {
    tab = tabs[rng.below(2)]
    match rng.below(8) {
      0 => tab.reload()
      1 if total(tab) != "1" => {
        sweep(tab)
        farthest = 0
      }
      else => {
        throwers = tabs.filter(it => it == tab or rng.chance(0.3))
        for thrower in throwers {
          farthest = max(farthest, thrower.count(css(".filled")))
          thrower.press("down")
        }

        wait(daytime_tap_flight)
      }
    }

    expect saved_throws(tab) == farthest
  }
}

test "if two tabs have rice in the air at once, the farther is kept though it lands first" {
  set_time_limit(120s)
  slow = open_game(square: 9)
  quick = open_second_tab()
  quick.press("down")
  wait(1s)

  // The flight that begins first takes 1,254 ms, and the other takes 840.
  fling(slow, 200.0)
  quick.press("down")
  wait(1s)
  expect saved_throws(quick) == 10
  wait(500ms)
  expect saved_throws(quick) == 10
  expect (total(slow), total(quick)) == ("1,023", "2,047")
}

test "starting over in one tab lets the other's flight play out, and doesn't save it" {
  set_time_limit(120s)
  playing = open_game(square: 3)
  other = open_second_tab()
  other.click("Start over")
  fling(playing, 200.0)
  other.click("Sweep it away")
  expect saved_throws(other) == 0
  wait(700ms)  // It lands at 898 ms.
  expect (total(playing), total(other)) == ("15", "1") and saved_throws(other) == 0
  wait(300ms)
  expect (total(playing), total(other)) == ("1", "1") and saved_throws(other) == 0
}

test "a finished game in another tab gives way to the new one, and they then play separately" {
  set_time_limit(120s)
  a = open_game(square: 65, met: [1, 2, 3, 4, 5])
  b = open_second_tab()
  b.click("Take the grain")
  expect total(a) == "1"
  for _ in 0..3 { tap_and_land(b) }
  tap_and_land(a)
  expect (total(a), total(b)) == ("3", "15")
  for tab in [a, b] {
    tab.reload()
    expect total(tab) == "15" and book_button(tab) == "Met 5 of 64"
  }
}

test "an open book stays open as its tab takes up a new game" {
  set_time_limit(120s)
  a = open_game(square: 65, met: [1, 2, 3, 4, 5])
  b = open_second_tab()
  a.click("Met 5 of 64")
  b.click("Take the grain")
  expect total(a) == "1" and a.is_visible(css(".book"))
  expect a.texts(css(".book h3")) == ["Bahar", "Casimir", "Dalia", "Emeka", "Farah"]
}

test "an open question stays open as its tab takes up a new game, and a no then erases nothing" {
  set_time_limit(120s)
  a = open_game(square: 65, met: [1, 2, 3, 4, 5])
  b = open_second_tab()
  a.click("Start over")
  b.click("Take the grain")
  tap_and_land(b)
  expect total(a) == "1" and a.is_visible("Sweep away all the rice?")
  a.click("Cancel")
  a.reload()
  expect total(a) == "3" and book_button(a) == "Met 5 of 64"
}

fn copy_saves_unheard(from: BrowserTab, to: BrowserTab) {
  for key in ["progress", "book"] {
    to.store(:local, key, from.stored(:local, key), is_heard: false)
  }
}

test "a tab that missed a new game takes it up at a landing, or in place of the grain" {
  set_time_limit(120s)
  (is_thrown, is_grain_taken) = each((true, false), (false, true), (true, true))
  (a, b) = (open_game(square: 65), open_game(square: 65, browser: "other"))
  b.click("Take the grain")
  for _ in 0..3 { tap_and_land(b) }
  copy_saves_unheard(b, a)
  if is_thrown { a.press("down") }
  wait(1s)
  expect total(a) == full_count and stored_rice(a) == stored_rice(b)
  if is_grain_taken { a.click("Take the grain") } else { wait(buried_tap_flight - 1s) }
  expect total(a) == "15" and stored_rice(a) == stored_rice(b)
  a.reload()
  expect total(a) == "15"
}

test "a look plays out untouched before its tab takes up a new game" {
  set_time_limit(120s)
  a = open_game(square: 40)
  b = open_second_tab()
  (frame, edges) = (frame_of(a), outlines(court_at(40, 480.0)))
  fling(a, 200.0)
  wait(1s)
  first_sight = colors(a, frame, edges)
  sweep(b)
  wait(3700ms)  // It begins to fall after 4,756 ms.
  expect colors(a, frame, edges) == first_sight

  // It lands at 5,412 ms.
  wait(700ms)
  expect total(a) == "2,199,023,255,551"
  wait(100ms)
  expect total(a) == "1"
  for tab in [a, b] {
    tab.reload()
    expect total(tab) == "1"
  }
}

test "a pull is dropped when its tab takes up a new game" {
  set_time_limit(120s)
  (is_by_key, is_in_flight) = (each(false, true), each(false, true))
  (a, b) = (open_game(square: 3), open_game(square: 3, browser: "other"))
  sweep(b)
  if is_in_flight { fling(a, 200.0) }
  if is_by_key { a.key_down("space") } else { pull(a, 100.0) }
  a.store(:local, "progress", stored_rice(b))
  wait(1s)
  expect total(a) == "1" and a.count(css("canvas.held")) == 0
  if is_by_key { a.key_up("space") } else { a.pointer_up() }
  wait(1s)
  expect total(a) == "1"
  tap_and_land(a)
  expect total(a) == "3"
}

test "a yes to starting over begins a new game, even over one that's dated in the future" {
  set_time_limit(120s)
  future = `{"throws":9,"began":9000000000000}`
  (stale, other) = (open_game(square: 3), open_game(square: 1, browser: "other"))
  stale.store(:local, "progress", future, is_heard: false)
  other.store(:local, "progress", future)
  expect (total(stale), total(other)) == ("7", "1,023")
  sweep(stale)
  other.store(:local, "progress", stored_rice(stale))
  expect (total(stale), total(other)) == ("1", "1")
}

test "a game that's begun after the save was lost is still newer than any before it" {
  set_time_limit(120s)
  (earlier, later) = (open_game(square: 65), open_game(square: 65, browser: "other"))
  earlier.click("Take the grain")
  tap_and_land(earlier)
  later.click("Take the grain")
  copy_saves_unheard(later, earlier)
  tap_and_land(earlier)
  expect total(earlier) == "1" and stored_rice(earlier) == stored_rice(later)
}

test "a tab that takes up a game it had missed takes up the erased book too" {
  set_time_limit(120s)
  (a, b) = (open_game(square: 65, met: [1, 2]), open_game(square: 65, browser: "other"))
  sweep(b)
  copy_saves_unheard(b, a)
  a.click("Take the grain")
  expect total(a) == "1" and book_button(a) == ""
}

test "a throw that couldn't be saved doesn't come back later to replace a new game" {
  set_time_limit(120s)
  (a, b) = (open_game(square: 3), open_game(square: 3, browser: "other"))
  a.set_storage_full(true)
  tap_and_land(a)
  sweep(b)
  a.set_storage_full(false)
  a.store(:local, "progress", stored_rice(b), is_heard: each(true, false))
  a.hide()
  wait(10s)
  a.show()
  a.reload()
  expect total(a) == "1" and stored_rice(a) == stored_rice(b)
}

test "two tabs with rice in the air each meet someone, and the book has both" {
  set_time_limit(120s)
  tabs = [open_game(square: 34), open_second_tab()]
  for tab in tabs { fling(tab, 200.0) }
  wait(800ms)  // Both throws split at 656 ms.
  for i, tab in tabs { press_face(tab, watchers(tab, 34)[i]) }
  for tab in tabs {
    expect book_button(tab) == "Met 2 of 64"
    tab.reload()
    expect book_button(tab) == "Met 2 of 64"
  }
}

test "a tab that was frozen keeps the others' meetings, and doesn't undo their erasure" {
  set_time_limit(120s)
  (missed, expected) = each(
    (book_of([1, 2]), book_of([1, 2, 27])),
    (book_of([2], edition: 1), book_of([2, 27], edition: 1)),
  )
  tab = open_game(square: 32, met: [1])
  begin_look(tab)
  tab.store(:local, "book", missed, is_heard: false)
  press_face(tab, watchers(tab, 32)[0])
  expect stored_book(tab) == expected
}

test "an open tab puts back a book that's lost or overwritten" {
  tab = open_game(met: [1, 2])
  tab.store(:local, "book", none)
  expect stored_book(tab) == book_of([1, 2])
  tab.store(:local, "book", book_of([1, 3]))
  expect stored_book(tab) == book_of([1, 2, 3]) and book_button(tab) == "Met 3 of 64"
}

test "starting over empties the book of a tab that's still open, even in the middle of a look" {
  set_time_limit(120s)
  playing = open_game(square: 32, met: [1, 2])
  other = open_second_tab()
  begin_look(playing)
  sweep(other)
  other.close()
  expect book_button(playing) == "Met 0 of 64" and total(playing) == "8,589,934,591"
  press_face(playing, watchers(playing, 32)[0])
  expect stored_book(playing) == book_of([27], edition: 1)
  wait(until_landed)
  expect book_button(playing) == "Met 1 of 64" and total(playing) == "1"
}

test "a hidden tab hears of both saves, though it has no frames" {
  tab = open_game(square: 3, met: [1, 2])
  tab.hide()
  tab.store(:local, "book", book_of([3]))
  tab.store(:local, "progress", `{"throws":9,"began":5}`)
  expect stored_book(tab) == book_of([1, 2, 3]) and total(tab) == "1,023"
}

test "a tab whose last save failed still hears of a newer game" {
  tab = open_game(square: 3)
  tab.set_storage_full(true)
  tap_and_land(tab)
  tab.set_storage_full(false)
  tab.store(:local, "progress", `{"throws":9,"began":5}`)
  expect total(tab) == "1,023"
}

// In the last test, three tabs do things at random, and are compared with this plain model of the
// rules for the save. Its games are numbered in the order that they're begun.
data Played { game: Int, throws: Int }

data Model { tabs: List<Played>, saved: Played, games_begun: Int = 0 }

type Step = throw | reload | take_grain | start_over | lose_save

fn Model.hear(edit self, tab: Int) {
  if @saved.game > @tabs[tab].game { @tabs[tab] = @saved }
}

fn Model.step(edit self, tab: Int, step: Step) {
  is_earlier = @tabs[tab].game < @saved.game
  match step {
    :throw | :take_grain if is_earlier => @tabs[tab] = @saved
    :throw => {
      @tabs[tab].throws += 1
      if @tabs[tab].game > @saved.game or @tabs[tab].throws > @saved.throws { @saved = @tabs[tab] }
    }
    :reload => @tabs[tab] = @saved
    :take_grain | :start_over => {
      @games_begun += 1
      @saved = Played { game: @games_begun, throws: 0 }
      @tabs[tab] = @saved
    }
    :lose_save => @saved = Played { game: 0, throws: 0 }
  }
}

fn perform(tab: BrowserTab, step: Step) {
  match step {
    :throw => tab.press("down")
    :reload => tab.reload()
    :take_grain => tab.click("Take the grain")
    :start_over => sweep(tab)
    :lose_save => tab.store(:local, "progress", none)
  }

  wait(if step == :throw { buried_tap_flight } else { 500ms })
}

const steps: List<Step> = [:throw, :throw, :throw, :take_grain, :start_over, :reload, :lose_save]

test "whatever tabs do or miss, the save is the farthest that the newest game has got" {
  set_time_limit(240s)
  var rng = random.new(each(1..=4))

  // Each tab has a browser of its own, so that the test decides which saves it hears of.
  var tabs = List<BrowserTab>()
  for browser in ["a", "b", "c"] {
    tab = open_game(square: 65, met: [1], browser: browser)
    make_frames_cheap(tab)
    tabs.push(tab)
  }

  finished = Played { game: 0, throws: 64 }
  var model = Model { tabs: List.filled(3, finished), saved: finished }
  for _ in 0..24 {
    (actor, step) = (rng.below(3), steps[rng.below(steps.size)])
    if step == :take_grain and model.tabs[actor].throws < 64 { continue }
    if step == :start_over and tabs[actor].is_disabled("Start over") { continue }
    perform(tabs[actor], step)
    model.step(actor, step)
    text = stored_rice(tabs[actor])
    expect (step, saved_throws(tabs[actor])) == (step, model.saved.throws)
    for i, tab in tabs {
      if stored_rice(tab) != text {
        is_heard = rng.chance(0.4)
        tab.store(:local, "progress", text, is_heard: is_heard)
        if is_heard { model.hear(i) }
      }

      expect (step, tab.count(css(".filled"))) == (step, min(model.tabs[i].throws + 1, 64))
    }
  }
}
