// The rice's save. saved_book.stet has the book's, in the same shape.
//
// No claim can tell one slot from another, so each save's slot is private to a different file.
import json { Json }
import storage

// Nobody could throw this often in sixty years. It keeps a forged save from overflowing.
pub const most_throws = 1_000_000_000

// No clock gets this far, so this too only keeps a forged save from overflowing.
pub const latest_beginning = 1_000_000_000_000_000

// When the player began a game, in milliseconds, or 0 for the one that they were given. It tells
// games apart and puts them in order. A count of them would start again if the save were lost.
pub type Beginning = Int where 0 <= it <= latest_beginning

pub data Progress { throws: Int = 0, began: Beginning = 0 } where 0 <= throws <= most_throws
Progress is Json

pub const storage_key = "progress"

// This goes up with each word of another tab's save, and tabs.stet follows it.
pub var news = 0

live slot = storage.slot(storage_key, Progress {})

// Nothing reads this, but it listens while the page is open. The slot can't do that job, since it
// stops hearing other tabs once a save has failed, and a newer game has to be heard of even then.
live listener = storage.watch(storage_key, on.outside_change: @news += 1)

// This asks the storage itself, since a tab that was frozen hasn't heard of the others' saves.
pub fn load() -> Progress {
  text = Storage.get(:local, storage_key) else return Progress {}
  json.try_decode<Progress>(text) else Progress {}
}

// The proofs can't see which key a slot writes, so they take this line on trust. Add nothing to it.
pub fn store(progress: Progress) { @slot.set(progress) }
