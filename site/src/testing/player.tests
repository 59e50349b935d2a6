// What a player does to the page, and the words that they read on it.
import test_tabs { BrowserTab, css, open_blank_tab, open_tab, wait }
import ../rules/cast { person }
import ../stage/crowd { Figure }
import ../stage/geometry { Point }
import ./picture { canvas, face_by_day, face_in_look }
import ./saves { book_of, store_game }
import ./timing { early_tap_flight, full_wind_up, until_overhead }

pub const full_count = "18,446,744,073,709,551,615"

pub const everyone = List.filled_by(64, it => it)
pub const dalia = 3
pub const bashir = 27
pub const bashirs_words = "Bashir, Striker of the Gong. Put it down for one minute."

// In this window the canvas is 960 by 860, so a pixel is one of the stage's units. A finished game
// is on square 65. A tab in another `browser` hears only of the saves that the test hands it.
pub fn open_game(square: Int = 1, met: [Int] = [], browser: Str = "tab") -> BrowserTab {
  tab = open_blank_tab(browser: browser)
  tab.resize(960, 956)
  store_game(tab, square)
  if not met.is_empty() { tab.store(:local, "book", book_of(met)) }
  tab.visit("/")
  settled(tab)
}

// Opens whatever the first tab has saved.
pub fn open_second_tab() -> BrowserTab { settled(open_tab("/")) }

// Lets two frames be drawn. Each takes 100 ms, unless the test changes that.
fn settled(tab: BrowserTab) -> BrowserTab {
  tab.set_frame_rate(10)
  wait(200ms)
  tab
}

// A long test is quicker with a small picture and few frames.
pub fn make_frames_cheap(tab: BrowserTab) {
  tab.resize(400, 400)
  tab.set_frame_rate(4)
}

// Puts the pointer down on a pixel of the canvas, and keeps it there.
pub fn hold_at(tab: BrowserTab, pixel: Point) {
  tab.point_at(canvas(), pixel.x, pixel.y)
  tab.pointer_down()
}

pub fn press_at(tab: BrowserTab, pixel: Point) {
  hold_at(tab, pixel)
  tab.pointer_up()
}

pub fn press_face(tab: BrowserTab, figure: Figure) { press_at(tab, face_in_look(tab, figure)) }

pub fn greet(tab: BrowserTab, courtier: Int) { press_at(tab, face_by_day(tab, courtier)) }

// Grabs the board and drags it down. The hardest pull is 200 pixels.
pub fn pull(tab: BrowserTab, pixels: F64) {
  hold_at(tab, Point(480.0, 500.0))
  tab.point_at(canvas(), 480.0, 500.0 + pixels)
}

pub fn fling(tab: BrowserTab, pixels: F64) {
  pull(tab, pixels)
  tab.pointer_up()
}

// This is for the first eight squares.
pub fn tap_and_land(tab: BrowserTab) {
  tab.press("down")
  wait(early_tap_flight)
}

// Throws as hard as possible, and waits for the top of the arc. timing.tests has what follows.
pub fn begin_look(tab: BrowserTab) {
  tab.set_frame_rate(4)
  tab.key_down("down")
  wait(full_wind_up)
  tab.key_up("down")
  wait(until_overhead)
}

// Says yes to "Start over".
pub fn sweep(tab: BrowserTab) {
  tab.click("Start over")
  tab.click("Sweep it away")
}

pub fn total(tab: BrowserTab) -> Text { tab.texts(css("#total")).join("") }

// This is empty if there's no such button.
pub fn book_button(tab: BrowserTab) -> Text { tab.texts(css(".book-button")).join("") }

pub fn caption(tab: BrowserTab) -> Text { tab.texts(css("header p")).join("") }

pub fn plaque_lines(tab: BrowserTab) -> List<Text> {
  tab.texts(css("main > header [role=status]")).filter(it => it != "")
}

// What the plaque has below its own line.
pub fn postscript(tab: BrowserTab) -> Text { plaque_lines(tab)[1..].join("") }

pub fn names(tab: BrowserTab, courtier: Int) -> Bool {
  postscript(tab).starts_with("{person(courtier).name}, ")
}

// The name that the plaque has in a look.
pub fn name_shown(tab: BrowserTab) -> Text { tab.texts(css("[role=status] .name")).join("") }
