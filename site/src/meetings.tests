// Meeting the courtiers, on the page.
import test_tabs { wait }
import ./testing/picture { canvas, court_at, face_in_look, watchers }
import ./testing/player {
  begin_look, book_button, name_shown, open_game, press_at, press_face, total,
}
import ./testing/timing { look_frame, until_about_to_land, until_falling, until_landed }

with test_tabs

test "a press on a watcher names them at once, and the look lasts as long as ever" {
  set_time_limit(120s)
  is_pressed = each(true, false)
  tab = open_game(square: 32)
  begin_look(tab)
  if is_pressed { press_face(tab, watchers(tab, 32)[0]) }
  expect name_shown(tab) == if is_pressed { "Bashir" } else { "" }
  expect total(tab) == "8,589,934,591"
  wait(until_about_to_land)
  expect tab.is_visible("One of them is looking at you.")
  wait(look_frame)
  expect not tab.is_visible("One of them is looking at you.") and total(tab) == "8,589,934,591"
}

test "a press on someone who isn't watching meets nobody, and nor does one as the rice falls" {
  set_time_limit(120s)
  tab = open_game(square: 32)
  begin_look(tab)
  watcher = watchers(tab, 32)[0]
  others = court_at(32, 480.0).sorted_by(it => (it.foot.distance_to(watcher.foot) - 100.0).abs())
  press_face(tab, others[0])
  expect name_shown(tab) == ""
  wait(until_falling)
  press_face(tab, watcher)
  expect name_shown(tab) == "" and tab.is_visible("One of them is looking at you.")
}

test "no press meets anyone in the throw that buries the palace, or after a look has landed" {
  set_time_limit(120s)
  tab = open_game(square: 31)
  begin_look(tab)
  for i in 0..64 by 9 { press_face(tab, court_at(31, 480.0)[i]) }
  wait(2s)
  begin_look(tab)
  wait(until_landed)
  press_face(tab, watchers(tab, 32)[0])
  expect book_button(tab) == "Met 0 of 64" and total(tab) == "8,589,934,591"
}

test "on a phone, a press 20 pixels from a face meets them, and one 60 pixels away doesn't" {
  tab = open_game(square: 32)
  tab.resize(390, 800)
  begin_look(tab)
  face = face_in_look(tab, watchers(tab, 32)[0])
  press_at(tab, face.moved(60.0, 0.0))
  expect name_shown(tab) == ""
  press_at(tab, face.moved(20.0, 0.0))
  expect name_shown(tab) == "Bashir"
}

test "a touch that meets someone can go on to be the next pull" {
  set_time_limit(120s)
  tab = open_game(square: 32)
  tab.resize(390, 800)
  begin_look(tab)
  face = face_in_look(tab, watchers(tab, 32)[0])
  tab.finger_down(canvas(), face.x, face.y)
  expect name_shown(tab) == "Bashir"
  tab.finger_move(canvas(), face.x, face.y + 100.0)
  wait(until_landed)
  tab.finger_up()
  wait(1s)
  expect total(tab) == "17,179,869,183" and name_shown(tab) == ""
}
