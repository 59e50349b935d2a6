// What this tab does when another one saves.
import ./grip
import ./saved_book
import ./saved_rice
import ./session
import ./speaker { Speaker }

task hear_of_book {
  restart on saved_book.news

  session.share_book()
}

// A flight plays out first, and its landing looks at the save again.
task hear_of_rice {
  restart on saved_rice.news

  claim before session.take_up_newer_game() { session.world.game.flight is none }

  if session.world.game.flight is none { _ = give_way() }
}

// If another tab has begun a newer game, drops this one with its sounds and its pull, and returns
// true.
pub fn give_way() -> Bool {
  if not session.take_up_newer_game() { return false }
  Speaker.hush()
  grip.lose()
  true
}
