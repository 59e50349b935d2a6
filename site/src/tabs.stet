// What this tab does when another one saves.
import storage
import ./grip
import ./session
import ./speaker { Speaker }

// Nothing reads this. It listens for as long as the page is open.
live rice_listener = storage.watch(session.progress_key, on.outside_change: hear_of_rice())

// A flight plays out first, and its landing looks at the save again.
fn hear_of_rice() {
  claim before session.take_up_newer_game() { session.world.game.flight is none }

  if session.world.game.flight is none { _ = give_way() }
}

// If another tab has begun a newer game, drops this one with its sounds and its pull, and returns
// true.
pub fn give_way() -> Bool {
  if not session.take_up_newer_game() { return false }
  Speaker.hush()
  grip.lose()
  true
}
