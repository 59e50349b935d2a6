// The steps that the page tests share.
import test_tabs { BrowserTab, css, open_blank_tab, wait }

pub fn canvas() -> Text { css("main > canvas") }

pub fn store_game(tab: BrowserTab, square: Int) {
  tab.store(:local, "progress", "\{\"throws\":{square - 1}}")
}

pub fn book_of(met: [Int], edition: Int = 0) -> Text {
  numbers = met.map(it => "{it}").join(",")
  "\{\"met\":[{numbers}],\"edition\":{edition}}"
}

// In this window the canvas is 960 by 860, so a pixel is one of the stage's units.
pub fn open_game(square: Int = 1, met: [Int] = []) -> BrowserTab {
  tab = open_blank_tab()
  tab.resize(960, 956)
  store_game(tab, square)
  if not met.is_empty() { tab.store(:local, "book", book_of(met)) }
  tab.visit("/")
  tab.set_frame_rate(10)
  wait(200ms)
  tab
}

// Grabs the board and drags it down. The hardest pull is 200 pixels.
pub fn pull(tab: BrowserTab, pixels: F64) {
  tab.point_at(canvas(), 480.0, 500.0)
  tab.pointer_down()
  tab.point_at(canvas(), 480.0, 500.0 + pixels)
}

pub fn fling(tab: BrowserTab, pixels: F64) {
  pull(tab, pixels)
  tab.pointer_up()
}

pub fn total(tab: BrowserTab) -> Text { tab.texts(css("#total")).join("") }

// This is empty if there's no such button.
pub fn book_button(tab: BrowserTab) -> Text { tab.texts(css(".book-button")).join("") }

// The color at a point on the stage, as it shows when the camera is level.
pub fn color(tab: BrowserTab, x: F64, y: F64) -> Int {
  pixel = tab.color_at(canvas(), 480.0 + x, y)
  (pixel.r << 16) | (pixel.g << 8) | pixel.b
}

// Rice and its shadows are the only things that are pale in all three channels.
pub fn is_rice(tab: BrowserTab, x: F64, y: F64) -> Bool {
  pixel = tab.color_at(canvas(), 480.0 + x, y)
  pixel.r > 215 and pixel.g > 200 and pixel.b > 170
}
