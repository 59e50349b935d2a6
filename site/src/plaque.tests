// What the plaque says, and what it keeps clear of, by day and in a look.
import test_tabs { BrowserTab, css, wait }
import ./rules/world { World }
import ./stage/geometry { Point }
import ./stage/heaps { helpings }
import ./stage/sheet { Sheet }
import ./testing/picture { bridge, court_at, frame_by_day, frame_of, watchers }
import ./testing/player {
  begin_look, caption, everyone, fling, greet, name_shown, open_game, plaque_lines, postscript,
  press_face,
}
import ./testing/timing { until_landed }

with test_tabs

test "the plaque counts those who are looking at you, but only while you can see them" {
  (square, line) = each(
    (32, "One of them is looking at you."),
    (33, "2 of them are looking at you."),
    (63, "48 of them are looking at you."),
    (64, "It is looking at you. It has something for you."),
  )
  tab = open_game(square: square)
  fling(tab, 10.0)
  wait(1s)
  expect caption(tab) == line
  wait(1500ms)  // It lands at 1,992 ms.
  expect not caption(tab).contains("looking at you")
}

test "the plaque explains meeting until it's done, and keeps a newcomer's line for one rest" {
  set_time_limit(120s)
  tab = open_game(square: 31)
  expect plaque_lines(tab).size == 1
  begin_look(tab)
  wait(2s)
  expect plaque_lines(tab)[1].contains("press anyone who's looking at you to meet them")
  begin_look(tab)
  expect plaque_lines(tab)[1] == "Press to meet them, or use ← → and Enter."
  press_face(tab, watchers(tab, 32)[0])
  expect plaque_lines(tab) == ["One of them is looking at you.", "Bashir"]
  wait(until_landed)
  press_face(tab, watchers(tab, 33)[0])
  expect plaque_lines(tab) == [
    "The harder you pull, the longer you get to look.",
    "Bashir, Striker of the Gong. Put it down for one minute.",
  ]
  tab.press("space")
  wait(3s)
  expect plaque_lines(tab) == ["The harder you pull, the longer you get to look."]
}

// These include both sides of each size at which plaque.css changes the layout.
const widths = [320, 390, 450, 560, 561, 700, 701, 844, 1000, 1001, 1199, 1200, 1366]
const heights = [280, 320, 400, 500, 501, 560, 561, 768, 1024]

fn thrown(square: Int, pull: Int, milliseconds: u16) -> World {
  var world = World(throws: square - 1)
  world.set_hand(:dragging(pull, 0.0))
  expect world.let_go()
  _ = world.advance(milliseconds)
  world
}

fn plaque_hides_rice(tab: BrowserTab, worlds: [World]) -> Bool {
  (frame, plaque) = (frame_by_day(tab), tab.bounding_box(css("header")))
  if plaque.y + plaque.height <= 0.0 { return false }  // It's above the window.
  rice = worlds.flat_map(it => helpings(Sheet(it), it.game.filled(), it.game.flight))
  rice.any(it => it.grains.any(grain => frame.box(grain.center, 12.0, 12.0).overlaps(plaque)))
}

// Throws as hard as possible, and stops half a second into the flight.
fn begin_twang(tab: BrowserTab) {
  tab.key_down("down")
  wait(1200ms)  // The hardest pull takes 1,100 ms.
  tab.key_up("down")
  wait(500ms)
}

test "the first grain splits in plain sight on a tablet" {
  tab = open_game()
  tab.resize(1024, 768)
  begin_twang(tab)
  expect not plaque_hides_rice(tab, [thrown(1, 100, 500)])
}

// The first square has the longest line on the plaque, and the seventeenth a wide cloud of rice.
test "the plaque hides none of the rice, lying or splitting, in a window of any shape" {
  set_time_limit(240s)
  (square, is_thrown) = (each(1, 17), each(false, true))
  tab = open_game(square: square)
  if is_thrown { begin_twang(tab) }
  worlds = if is_thrown {
    [5, 50, 100].map(pull => thrown(square, pull, u16(240 + 13 * square + 2 * pull)))
  } else {
    [World(throws: square - 1)]
  }

  var blocked = List<Text>()
  for width in widths {
    for height in heights {
      tab.resize(width, height)
      if plaque_hides_rice(tab, worlds) { blocked.push("{width}x{height}") }
    }
  }

  expect blocked.join(" ") == ""
}

fn plaque_hides_a_face(tab: BrowserTab) -> Bool {
  (frame, plaque) = (frame_by_day(tab), tab.bounding_box(css("header")))
  faces = court_at(1, frame.reach()).map(it => frame.pixel(bridge(it)))
  faces.any(it => plaque.x < it.x < plaque.x + plaque.width and it.y < plaque.y + plaque.height)
}

// Casimir has as many words as anyone.
test "a greeting hides no rice in a window of any shape, and no face unless the window is tiny" {
  set_time_limit(400s)
  (square, is_thrown) = (each(1, 17), each(false, true))
  tab = open_game(square: square, met: everyone)
  var worlds: List<World> = [World(throws: square - 1)]
  if is_thrown {
    fling(tab, 200.0)
    wait(500ms)
    worlds = [5, 50, 100].map(pull => thrown(square, pull, u16(240 + 13 * square + 2 * pull)))
  }

  greet(tab, 2)
  expect postscript(tab).starts_with("Casimir")
  var blocked = List<Text>()
  for width in widths {
    for height in heights {
      tab.resize(width, height)
      if plaque_hides_rice(tab, worlds) { blocked.push("rice at {width}x{height}") }
      is_tiny = width <= 561 and height <= 320
      if not is_tiny and plaque_hides_a_face(tab) { blocked.push("face at {width}x{height}") }
    }
  }

  expect blocked == []
}

fn windows_where_the_plaque_hides_eyes(tab: BrowserTab, square: Int) -> List<(Int, Int)> {
  expect tab.has_text(css("header"), "looking at you")
  var blocked = List<(Int, Int)>()
  for width in widths {
    for height in heights {
      tab.resize(width, height)
      (frame, plaque) = (frame_of(tab), tab.bounding_box(css("header")))
      court = court_at(square, frame.reach(), depth: frame.depth)
      var sights = court.map(it => frame.box(bridge(it), 33.0 * it.size, 18.0 * it.size))
      if square == 64 {
        sights.push(frame.box(Point(0.0, 418.0), 192.0, 98.0))
        sights.push(frame.box(Point(341.0, 346.0), 20.0, 40.0))
      }

      expect plaque.x + plaque.width <= F64(width)
      if sights.any(it => it.overlaps(plaque)) { blocked.push((width, height)) }
    }
  }

  expect tab.has_text(css("header"), "looking at you")
  blocked
}

test "the plaque covers nobody's eyes, nor the giant's grain, in a window of any shape" {
  set_time_limit(400s)
  square = each(32, 38, 43, 64)
  tab = open_game(square: square)
  begin_look(tab)
  expect windows_where_the_plaque_hides_eyes(tab, square) == []
}

test "a name covers nobody's eyes, in a window of any shape" {
  set_time_limit(240s)
  square = each(43, 64)
  tab = open_game(square: square)
  begin_look(tab)
  press_face(tab, watchers(tab, square)[0])
  expect name_shown(tab) != "" and windows_where_the_plaque_hides_eyes(tab, square) == []
}

test "the plaque at its fullest stays clear of the footer in a small window" {
  set_time_limit(120s)
  tab = open_game(square: each(32, 65))
  for (width, height) in [(320, 280), (320, 400), (561, 280), (844, 280), (450, 501), (701, 501)] {
    tab.resize(width, height)
    expect not tab.bounding_box(css("header")).overlaps(tab.bounding_box(css("footer")))
  }
}
