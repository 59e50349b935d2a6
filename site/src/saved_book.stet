// The guest book's save. It's apart from the rice's, so that damage to it costs no rice.
//
// No claim can tell one slot from another, so each save's slot is private to a different file.
import json { Json }
import storage
import ./rules/book { Book, Edition }
import ./session

data SavedBook { met: List<Int> = [], edition: Edition = 0 }
SavedBook is Json

pub const book_key = "book"

live saved_book = storage.slot(book_key, SavedBook {}, on.outside_change: session.share_book())

pub fn read_book() -> Book {
  text = Storage.get(:local, book_key) else return Book()
  saved = json.try_decode<SavedBook>(text) else return Book()
  Book.listing(saved.met, edition: saved.edition)
}

pub fn write_book(book: Book) {
  // Saving the book only sets its own slot, so it never touches the saved rice.
  claim never uses Storage except [set_slot, Storage.get]
  claim never uses session.write_save
  claim before Storage.set(_, key, _) { key != session.progress_key }

  set_slot(SavedBook { met: book.numbers(), edition: book.edition })
}

// The proofs can't see which key a slot writes, so they take this line on trust. Add nothing to it.
fn set_slot(saved: SavedBook) { @saved_book.set(saved) }
