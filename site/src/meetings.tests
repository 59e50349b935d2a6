// Meeting the courtiers, on the page.
import test_tabs { css, wait }
import ./testing/picture { canvas, court_at, face_in_look, watchers }
import ./testing/player {
  begin_look, book_button, name_shown, open_game, plaque_lines, press_at, press_face, total,
}
import ./looks { windows_where_the_plaque_hides_eyes }

with test_tabs

test "a press on a watcher names them at once, and the look lasts as long as ever" {
  set_time_limit(120s)
  is_pressed = each(true, false)
  tab = open_game(square: 32)
  begin_look(tab)
  if is_pressed { press_face(tab, watchers(tab, 32)[0]) }
  expect name_shown(tab) == if is_pressed { "Bashir" } else { "" }
  expect total(tab) == "8,589,934,591"
  wait(4500ms)
  expect tab.is_visible("One of them is looking at you.")
  wait(250ms)
  expect not tab.is_visible("One of them is looking at you.") and total(tab) == "8,589,934,591"
}

test "a press on someone who isn't watching meets nobody, and nor does one as the rice falls" {
  set_time_limit(120s)
  tab = open_game(square: 32)
  begin_look(tab)
  watcher = watchers(tab, 32)[0]
  others = court_at(32, 480.0).sorted_by(it => (it.foot.distance_to(watcher.foot) - 100.0).abs())
  press_face(tab, others[0])
  expect name_shown(tab) == ""
  wait(4250ms)
  press_face(tab, watcher)
  expect name_shown(tab) == "" and tab.is_visible("One of them is looking at you.")
}

test "no press meets anyone in the throw that buries the palace, or after a look has landed" {
  set_time_limit(120s)
  tab = open_game(square: 31)
  begin_look(tab)
  for i in 0..64 by 9 { press_face(tab, court_at(31, 480.0)[i]) }
  wait(2s)
  begin_look(tab)
  wait(5s)
  press_face(tab, watchers(tab, 32)[0])
  expect book_button(tab) == "Met 0 of 64" and total(tab) == "8,589,934,591"
}

test "on a phone, a press 20 pixels from a face meets them, and one 60 pixels away doesn't" {
  tab = open_game(square: 32)
  tab.resize(390, 800)
  begin_look(tab)
  face = face_in_look(tab, watchers(tab, 32)[0])
  press_at(tab, face.moved(60.0, 0.0))
  expect name_shown(tab) == ""
  press_at(tab, face.moved(20.0, 0.0))
  expect name_shown(tab) == "Bashir"
}

test "a touch that meets someone can go on to be the next pull" {
  set_time_limit(120s)
  tab = open_game(square: 32)
  tab.resize(390, 800)
  begin_look(tab)
  face = face_in_look(tab, watchers(tab, 32)[0])
  tab.finger_down(canvas(), face.x, face.y)
  expect name_shown(tab) == "Bashir"
  tab.finger_move(canvas(), face.x, face.y + 100.0)
  wait(5s)
  tab.finger_up()
  wait(1s)
  expect total(tab) == "17,179,869,183" and name_shown(tab) == ""
}

test "a name covers nobody's eyes, in a window of any shape" {
  set_time_limit(240s)
  square = each(43, 64)
  tab = open_game(square: square)
  begin_look(tab)
  press_face(tab, watchers(tab, square)[0])
  expect name_shown(tab) != "" and windows_where_the_plaque_hides_eyes(tab, square) == []
}

test "the plaque explains meeting until it's done, and keeps a newcomer's line for one rest" {
  set_time_limit(120s)
  tab = open_game(square: 31)
  expect plaque_lines(tab).size == 1
  begin_look(tab)
  wait(2s)
  expect plaque_lines(tab)[1].contains("press anyone who's looking at you to meet them")
  begin_look(tab)
  expect plaque_lines(tab)[1] == "Press to meet them, or use ← → and Enter."
  press_face(tab, watchers(tab, 32)[0])
  expect plaque_lines(tab) == ["One of them is looking at you.", "Bashir"]
  wait(5s)
  press_face(tab, watchers(tab, 33)[0])
  expect plaque_lines(tab) == [
    "The harder you pull, the longer you get to look.",
    "Bashir, Striker of the Gong. Put it down for one minute.",
  ]
  tab.press("space")
  wait(3s)
  expect plaque_lines(tab) == ["The harder you pull, the longer you get to look."]
}

test "the plaque at its fullest stays clear of the footer in a small window" {
  set_time_limit(120s)
  tab = open_game(square: each(32, 65))
  for (width, height) in [(320, 280), (320, 400), (561, 280), (844, 280), (450, 501), (701, 501)] {
    tab.resize(width, height)
    expect not tab.bounding_box(css("header")).overlaps(tab.bounding_box(css("footer")))
  }
}
