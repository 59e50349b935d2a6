// The guest book's save. It's apart from the rice's, so that damage to it costs no rice.
//
// No claim can tell one slot from another, so each save's slot is private to a different file.
import json { Json }
import storage
import ./rules/book { Book, Edition }

data SavedBook { met: List<Int> = [], edition: Edition = 0 }
SavedBook is Json

pub const storage_key = "book"

// This goes up with each word of another tab's save, and tabs.stet follows it.
pub var news = 0

live slot = storage.slot(storage_key, SavedBook {}, on.outside_change: @news += 1)

// This asks the storage itself, since a tab that was frozen hasn't heard of the others' saves.
pub fn load() -> Book {
  text = Storage.get(:local, storage_key) else return Book()
  saved = json.try_decode<SavedBook>(text) else return Book()
  Book.listing(saved.met, edition: saved.edition)
}

// The proofs can't see which key a slot writes, so they take this line on trust. Add nothing to it.
pub fn store(book: Book) {
  @slot.set(SavedBook { met: book.numbers(), edition: book.edition })
}
