// Writes and reads the two saves, as they are in the browser's storage.
import json
import test_tabs { BrowserTab }

pub fn store_game(tab: BrowserTab, square: Int) {
  tab.store(:local, "progress", "\{\"throws\":{square - 1}}")
}

pub fn book_of(met: [Int], edition: Int = 0) -> Text {
  numbers = met.map(it => "{it}").join(",")
  "\{\"met\":[{numbers}],\"edition\":{edition}}"
}

pub fn stored_rice(tab: BrowserTab) -> Text? { tab.stored(:local, "progress") }

pub fn stored_book(tab: BrowserTab) -> Text? { tab.stored(:local, "book") }

pub fn saved_throws(tab: BrowserTab) -> Int {
  json.parse(stored_rice(tab) else return 0).at("throws").int()
}
