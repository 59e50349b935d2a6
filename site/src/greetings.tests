// Greeting a friend by day, on the page.
import test_tabs { css, wait }
import ./stage/geometry { Point }
import ./testing/picture { bridge, by_day, canvas, court_at, face_by_day }
import ./testing/player {
  bashir, bashirs_words, begin_look, book_button, dalia, everyone, fling, greet, hold_at, names,
  open_game, open_second_tab, plaque_lines, postscript, press_at, sweep, total,
}

with test_tabs

const first_line = "Pull the board down and let go. Or hold the space bar, and release it."

test "a press on a friend adds their words to the plaque, and changes neither count nor book" {
  set_time_limit(120s)
  tab = open_game(met: everyone)
  saves = ["progress", "book"].map(key => tab.stored(:local, key))
  greet(tab, bashir)
  expect plaque_lines(tab) == [first_line, bashirs_words]
  wait(2s)
  expect plaque_lines(tab) == [first_line, bashirs_words]
  expect total(tab) == "1" and book_button(tab) == "Met 64 of 64"
  expect ["progress", "book"].map(key => tab.stored(:local, key)) == saves
}

test "a press on a stranger greets nobody, and nor does any key" {
  set_time_limit(120s)
  tab = open_game(met: [bashir])
  expect by_day(dalia).foot.distance_to(by_day(bashir).foot) > 100.0
  greet(tab, dalia)
  for key in ["right", "enter", "left", "enter"] { tab.press(key) }
  expect plaque_lines(tab) == [first_line] and book_button(tab) == "Met 1 of 64"
}

test "on a phone, a press 20 pixels from a friend's face greets them, and one 60 away doesn't" {
  set_time_limit(120s)
  side = each(-1.0, 1.0)
  tab = open_game(met: [bashir])
  tab.resize(390, 800)
  wait(100ms)
  face = face_by_day(tab, bashir)
  press_at(tab, face.moved(side * 60.0, 0.0))
  expect postscript(tab) == ""
  press_at(tab, face.moved(side * 20.0, 0.0))
  expect postscript(tab) == bashirs_words
}

test "a second greeting replaces the first, and its press can become the throw that clears it" {
  set_time_limit(120s)
  tab = open_game(met: everyone)
  greet(tab, bashir)
  face = face_by_day(tab, dalia)
  hold_at(tab, face)
  expect plaque_lines(tab) == [first_line, "Dalia, Head Cook. Had been planning noodles."]
  tab.point_at(canvas(), face.x, face.y + 60.0)
  tab.pointer_up()
  wait(1s)
  expect total(tab) == "3" and postscript(tab) == ""
}

test "nobody under the resting rice is greeted, but a friend on the highest roof is" {
  set_time_limit(120s)
  tab = open_game(square: 25, met: everyone)
  court = court_at(25, 480.0)
  buried = court.filter(it => it.foot.y > 610.0).map(it => bridge(it))
  for i in 0..buried.size by 8 {
    press_at(tab, Point(480.0 + buried[i].x, max(buried[i].y, 610.0)))
  }

  expect postscript(tab) == ""
  greet(tab, court[0].stance.courtier)
  expect names(tab, court[0].stance.courtier) and total(tab) == "33,554,431"
}

test "a press on the rice just above the footer greets nobody" {
  set_time_limit(120s)
  square = each(27, 28, 29)
  tab = open_game(square: square, met: everyone)
  for (x, y) in [(300.0, 845.0), (480.0, 850.0), (700.0, 855.0)] { press_at(tab, Point(x, y)) }
  expect postscript(tab) == ""
  if square == 28 {
    press_at(tab, Point(286.0, 330.0))
    expect postscript(tab) == "Wen, Archivist. Has filed it under R."
  }
}

test "someone in the front row is greeted while the rice that buried them is overhead" {
  set_time_limit(120s)
  tab = open_game(square: 28, met: everyone)
  fling(tab, 200.0)
  wait(1s)
  press_at(tab, Point(668.0, 814.0))
  wait(2s)
  expect tab.count(css("header.twanging")) == 0 and postscript(tab) == bashirs_words
}

test "a friend who's uncovered by a throw can be greeted, and the flight lasts as long as ever" {
  set_time_limit(120s)
  is_greeted = each(true, false)
  tab = open_game(square: 25, met: [bashir])
  fling(tab, 200.0)
  wait(800ms)  // The rice is then overhead.
  if is_greeted { greet(tab, bashir) }

  // It lands at 2,170 ms.
  wait(1300ms)
  expect tab.count(css("header.twanging")) == 1
  wait(100ms)
  expect tab.count(css("header.twanging")) == 0 and total(tab) == "67,108,863"
  expect postscript(tab) == if is_greeted { bashirs_words } else { "" }
}

test "a greeting outlasts the throw that buries the palace, and then the rice takes no presses" {
  set_time_limit(120s)
  tab = open_game(square: 31, met: everyone)
  begin_look(tab)
  greet(tab, bashir)
  wait(2s)
  greet(tab, dalia)
  expect tab.count(css("header.palace-hidden")) == 1 and postscript(tab) == bashirs_words
  tab.press("down")
  expect postscript(tab) == ""
}

test "a greeting outlasts a miss and the book, but not starting over in this tab or another" {
  set_time_limit(120s)
  tab = open_game(met: [bashir])
  greet(tab, bashir)
  greet(tab, dalia)
  tab.click("Met 1 of 64")
  tab.click("Close")
  expect postscript(tab) == bashirs_words
  sweeper = if each(true, false) { tab } else { open_second_tab() }
  sweep(sweeper)
  expect postscript(tab) == ""
}
