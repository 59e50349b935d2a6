import test_tabs { BrowserTab, TestColor, css, wait }
import ./rules/cast { person }
import ./testing/picture { watchers }
import ./testing/player { begin_look, book_button, everyone, open_game, press_face, pull, total }
import ./testing/timing { until_landed }

with test_tabs

fn open_book_after_one_meeting() -> BrowserTab {
  tab = open_game(square: 32)
  begin_look(tab)
  for _ in 0..2 { press_face(tab, watchers(tab, 32)[0]) }
  tab.click("Met 1 of 64")
  tab
}

test "the book's button comes with the burial" {
  tab = open_game(square: 31)
  expect book_button(tab) == ""
  tab.press("space")
  wait(2s)
  expect book_button(tab) == "Met 0 of 64"
}

test "the book has a portrait and words for someone met, and gives nobody else away" {
  tab = open_book_after_one_meeting()
  var places = List<Text>.filled(64, "Not yet met")
  places[0] = "Bashir Striker of the Gong Put it down for one minute."
  expect tab.texts(css(".book li")) == places and tab.count(css(".silhouette")) == 63
  expect tab.color_at(css(".book canvas"), 32.0, 40.0).a == 255
  robe = tab.color_at(css(".book canvas"), 12.0, 62.0)
  expect robe == TestColor { r: 0xe8, g: 0x44, b: 0x3c, a: 255 }
}

// The colors at some points beside each courtier's head.
fn portraits(tab: BrowserTab, courtiers: [Int]) -> List<List<TestColor>> {
  tab.click(css(".book-button"))
  var found = List<List<TestColor>>()
  for courtier in courtiers {
    portrait = css("[aria-label='Portrait of {person(courtier).name}']")
    var seen = List<TestColor>()
    for (x, y) in [
      (2, 2), (10, 3), (15, 7), (2, 13), (10, 11), (18, 15), (5, 21), (13, 24), (3, 36),
    ] {
      seen.push(tab.color_at(portrait, F64(x), F64(y)))
    }

    found.push(seen)
  }

  found
}

test "no two portraits are alike, and each is the same after a reload, whoever else is met" {
  set_time_limit(240s)
  tab = open_game(met: everyone)
  first_sight = portraits(tab, everyone)
  for i, portrait in first_sight { expect first_sight.find(portrait) == i }
  tab.reload()
  expect portraits(tab, everyone) == first_sight
  tab.close()
  expect portraits(open_game(met: [27]), [27]) == [first_sight[27]]
}

test "a flight goes on behind the book" {
  set_time_limit(120s)
  tab = open_book_after_one_meeting()
  wait(until_landed)
  tab.click("Close")
  expect tab.is_visible("The harder you pull, the longer you get to look.")
}

test "the book fits on a phone, either way up" {
  tab = open_book_after_one_meeting()
  for (width, height) in [(320, 560), (568, 320)] {
    tab.resize(width, height)
    book = tab.bounding_box(css(".book"))
    expect book.x >= 0.0 and book.x + book.width <= F64(width)
    expect book.y >= 0.0 and book.y + book.height <= F64(height)
    expect not tab.overflows_horizontally(css(".book ol"))
  }
}

test "opening the book drops a pull, and nothing throws until Escape has closed it" {
  set_time_limit(120s)
  tab = open_game(square: 40)
  tab.key_down("down")
  wait(300ms)
  tab.click("Met 0 of 64")
  expect tab.count(css("canvas.held")) == 0
  tab.key_up("down")
  tab.press("space")
  wait(1s)
  expect tab.is_visible(css(".book"))
  tab.press("escape")
  wait(1s)
  expect total(tab) == "1,099,511,627,775" and not tab.is_visible(css(".book"))
  tab.press("space")
  wait(1s)
  expect total(tab) == "2,199,023,255,551"
}

test "opening the book by keyboard drops a drag" {
  tab = open_game(square: 40)
  pull(tab, 100.0)
  tab.press_in("Met 0 of 64", each("enter", "space"))
  tab.pointer_up()
  wait(1s)
  expect total(tab) == "1,099,511,627,775" and tab.is_visible(css(".book"))
}

test "no key pulls the board from behind the book, wherever the focus has wandered" {
  set_time_limit(120s)
  tab = open_game(square: 40)
  tab.click("Met 0 of 64")
  tab.click(css(".book h2"))
  for _ in 0..5 {
    tab.press("down")
    tab.press("tab")
  }

  wait(1s)
  expect total(tab) == "1,099,511,627,775"
}
