// The turns of the game that make or stop a sound, whichever control or frame brings them.
import ./grip
import ./rules/court { Courtier }
import ./rules/music
import ./rules/world { World }
import ./session
import ./sound
import ./speaker { Speaker }
import ./tabs

// The world as it's drawn, which is what a press is aimed at.
pub fn shown_world() -> World {
  wants_calm = Window.matches_media("(prefers-reduced-motion: reduce)")
  if wants_calm { session.world.calmed() } else { session.world }
}

pub fn run_frame(milliseconds: u16) {
  // Every landing looks for a newer game, and nothing earlier in a flight does.
  claim after session.advance returned some(:landing) { session.take_up_newer_game called }
  claim before session.take_up_newer_game() { session.advance returned some(:landing) }

  happening = session.advance(milliseconds) else return
  match happening {
    :split => sound.play(music.at_the_top(session.world.game))
    :landing => if not tabs.give_way() { sound.play(music.patter(session.square)) }
  }
}

// Returns whether that was a first meeting, which chimes.
pub fn pick_watcher(watcher: Courtier) -> Bool {
  is_new = session.meet(watcher)
  if is_new { sound.play(music.chime()) }
  is_new
}

pub fn begin_new_game() {
  Speaker.hush()
  grip.lose()
  session.start_over()
}

pub fn take_grain() {
  if session.world.game.is_grain_offered() and not tabs.give_way() { begin_new_game() }
}
