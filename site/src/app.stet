import widgets/dialog
import widgets/tooltips
import ./buttons
import ./controls { Controls }
import ./courtyard { Courtyard }
import ./guest_book { GuestBook }
import ./keys
import ./plaque { Plaque }
import ./play
import ./pointer
import ./rules/book { Book }
import ./rules/game { Game }
import ./rules/guests { Guests }
import ./rules/world { World }
import ./saved_book
import ./saved_rice
import ./session
import ./sound
import ./speaker { Speaker, WebAudio }
import ./tabs
import ./tally { Tally }

with Speaker = WebAudio {}

// These claims cover every handler and task, including any that's added later.

// A game is thrown away only when the player says yes to that, or takes the grain that's offered.
// The grain of an earlier game never replaces a newer one.
claim before session.start_over() {
  dialog.confirm returned true
    or (Game.is_grain_offered returned true and session.take_up_newer_game returned false)
}

claim never uses session.start_over except [controls.ask_to_start_over, plaque.Gift]

claim never uses World.new except [session.opening]
claim never uses session.replace_game except [session.start_over, session.take_up_newer_game]

// A tab takes up a newer game only while its rice is at rest, or in place of taking the grain.
claim never uses session.take_up_newer_game except [
  play.run_frame,
  tabs.hear_of_rice,
  play.take_grain,
]

// The rice's save changes only for a new game, or as the rice splits or lands.
claim before session.write_rice(_) { World.advance returned some(_) or World.new returned _ }

claim never uses session.write_rice except [session.start_over, session.save_rice]
claim never uses session.save_rice except [session.advance]

// Each thing that's saved has one way to the storage.
claim never uses Storage.set except [saved_rice.store, saved_book.store, sound.toggle]
claim never uses saved_rice.store except [session.write_rice]
claim never uses saved_book.store except [session.write_book]

// Nothing gets round those claims by way of the browser's own storage API.
claim never uses Storage except [Storage.get, Storage.set, Storage.set_if_unchanged]

// The book is erased only on a yes. Otherwise it's saved only with all who were in it before.
claim before session.erase_book() { dialog.confirm returned true }
claim never uses session.erase_book except [controls.ask_to_start_over]
claim never uses session.write_book except [session.erase_book, session.meet, session.share_book]
claim never uses Book.erased except [session.erase_book]

// Only a press or a key adds anyone to it, and only by the rule in guests.stet.
claim never uses Book.add except [Guests.meet]
claim never uses Guests.meet except [session.meet]
claim never uses session.meet except [pointer.grab, keys.press]

// Only a press greets anyone by day, and only a greeting begins a bow.
claim never uses World.begin_bow except [session.greet]
claim never uses Guests.greet except [session.greet]
claim never uses session.greet except [pointer.grab]

// Only lifting a key or a pointer throws the rice, and only the canvas's frames move it.
claim never uses World.let_go except [keys.lift, pointer.lift]
claim never uses World.advance except [courtyard.animate]

view Page() {
  <main
    class="dark"
    on.keydown={keys.press(event)}
    on.keyup={keys.lift(event)}
    on.mount={buttons.keep_pointer_from_focusing()}
  >
    <Plaque/>
    <Courtyard/>
    <footer>
      <Tally square={session.square} is_buried={session.world.game.is_buried()}/>
      <Controls/>
    </footer>
    if guest_book.is_open { <GuestBook/> }
    <dialog.ConfirmDialog/>
    <tooltips.Tooltips/>
  </main>
}
