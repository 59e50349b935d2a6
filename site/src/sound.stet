// Whether the page makes any sound. The choice is saved, apart from the rice and the book.
import storage
import ./rules/music { Note }
import ./saved_book
import ./saved_rice
import ./speaker { Speaker }

live muted = storage.slot("muted", false, shows_notice: false)
pub live is_muted = @muted.value

pub fn play(notes: [Note]) {
  if not @is_muted { Speaker.play(notes) }
}

pub fn toggle() {
  // app.stet lets this use the storage, but not to touch the rice's save or the book's.
  claim before Storage.set(_, key, _) {
    key != saved_rice.storage_key and key != saved_book.storage_key
  }

  @muted.set(not @is_muted)
  Speaker.hush()
}
