// What the pointer, the keys and the clock do to the game, and how that sounds.
import storage
import widgets/list_keys
import ./rules/court { Courtier }
import ./rules/game { gentlest_throw }
import ./rules/hand { Hand }
import ./rules/music { Note }
import ./rules/world { World }
import ./saved_book { book_key }
import ./session
import ./speaker { Speaker }
import ./stage/camera { Camera }
import ./stage/crowd
import ./stage/drift { Drift }
import ./stage/picking

// Only the pointer or the key that took hold of the board can move it or let it go.
type Grip = pointer(id: Int, x: F64, y: F64, has_greeted: Bool) | key(name: Text)

live muted = storage.slot("muted", false, shows_notice: false)
pub live is_muted = @muted.value

live other_tabs = storage.watch(session.progress_key, on.outside_change: hear_of_save())

var grip: Grip? = none

// The book is a modal dialog, so no press or key reaches the game while it's open.
pub var is_book_open = false

// The world as it's drawn, which is what a press is aimed at.
pub fn shown_world() -> World {
  wants_calm = Window.matches_media("(prefers-reduced-motion: reduce)")
  if wants_calm { session.world.calmed() } else { session.world }
}

pub fn advance(milliseconds: u16) {
  // Every landing looks for a newer game, and nothing earlier in a flight does.
  claim after session.advance returned some(:landing) { session.take_up_newer_game called }
  claim before session.take_up_newer_game() { session.advance returned some(:landing) }

  happening = session.advance(milliseconds) else return
  match happening {
    :split => sound(music.at_the_top(session.world.game))
    :landing => if not take_up_newer_game() { sound(music.patter(session.square)) }
  }
}

// A flight plays out first, and its landing looks at the save again.
fn hear_of_save() {
  claim before session.take_up_newer_game() { session.world.game.flight is none }

  if session.world.game.flight is none { _ = take_up_newer_game() }
}

fn take_up_newer_game() -> Bool {
  if not session.take_up_newer_game() { return false }
  Speaker.hush()
  lose_grip()
  true
}

fn sound(notes: [Note]) {
  if not @is_muted { Speaker.play(notes) }
}

pub fn toggle_sound() {
  // app.stet lets this use the storage, but not to touch the game's save or the book's.
  claim before Storage.set(_, key, _) { key != session.progress_key and key != book_key }

  @muted.set(not @is_muted)
  Speaker.hush()
}

pub fn start_over() {
  Speaker.hush()
  @grip = none
  session.start_over()
}

pub fn take_grain() {
  if session.world.game.is_grain_offered() and not take_up_newer_game() { start_over() }
}

pub fn open_book() {
  lose_grip()
  @is_book_open = true
}

pub fn close_book() { @is_book_open = false }

pub fn grab(event: PointerEvent) {
  if event.button != 0 { return }
  has_greeted = press_crowd(event)
  if @grip is not none { return }
  @grip = :pointer(event.id, event.x, event.y, has_greeted)
  session.set_hand(:dragging(0, 0.0))
}

// Returns whether that greeted a friend.
fn press_crowd(event: PointerEvent) -> Bool {
  claim if result { sound never called }

  shown = shown_world()
  camera = Camera { width: event.width, height: event.height }.following(shown)
  (figures, point) = (crowd.figures(shown), camera.point_at(event.x, event.y))
  if shown.game.is_buried() {
    watcher = picking.pressed(figures, point, camera.scale()) else return false
    is_new = meet(watcher)
    return shown.game.is_time_to_meet() and not is_new
  }

  (book, drift) = (session.guests.book, Drift(shown, camera))
  friend = picking.pressed_friend(figures, book, drift, point, camera.scale()) else return false
  session.greet(friend)
  true
}

fn meet(watcher: Courtier) -> Bool {
  is_new = session.meet(watcher)
  if is_new { sound(music.chime()) }
  is_new
}

pub fn drag(event: PointerEvent) {
  if @grip is some(:pointer(id, x, y, _)) and id == event.id {
    (down, height) = (whole_pixels(event.y - y), whole_pixels(event.height))
    session.set_hand(Hand.dragged(down, event.x - x, height))
  }
}

fn whole_pixels(length: F64) -> Int { length.round().to_int_clamped() }

pub fn lift_pointer(event: PointerEvent) {
  if @grip is some(:pointer(id, _, _, has_greeted)) and id == event.id {
    // A greeting makes no sound, so its press doesn't twang unless it has become a pull.
    let_go(is_silent: has_greeted and session.world.hand.pull() < gentlest_throw)
  }
}

pub fn press_key(event: KeyEvent) {
  if event.key == "Escape" { lose_grip() }
  if event.ctrl or event.alt or event.meta { return }
  match event.key {
    " " | "ArrowDown" => hold(event)
    "ArrowLeft" => move_marker(event, :previous)
    "ArrowRight" => move_marker(event, :next)
    "Enter" => if session.guests.marked(session.world.game) is some(watcher) { _ = meet(watcher) }
    else => return
  }
}

fn move_marker(event: KeyEvent, move: list_keys.Move) {
  if not session.world.game.is_time_to_meet() { return }
  event.prevent_default()

  // If a button kept the focus, Enter would press that.
  Window.focus("courtyard")
  (figures, guests) = (crowd.figures(session.world), session.guests)
  stranger = picking.next_stranger(figures, guests.book, guests.last_marked, move) else return
  session.mark(stranger)
}

fn hold(event: KeyEvent) {
  event.prevent_default()
  if @grip is not none or event.repeat { return }
  @grip = :key(event.key)
  session.set_hand(:pressing(0))
}

// On a button, the space bar and Enter press that button, and mustn't reach the game as well.
pub fn keep_key_for_button(event: KeyEvent) {
  if event.key is " " | "Enter" { event.stop_propagation() }
}

pub fn lift_key(event: KeyEvent) {
  if @grip is some(:key(name)) and name == event.key { let_go() }
}

fn let_go(is_silent: Bool = false) {
  @grip = none
  if not is_silent {
    sound(music.twang(session.world.game.filled(), session.world.hand.pull()))
  }

  // A look should begin with the latest book, and an earlier save may have failed.
  session.share_book()
  session.let_go()
}

// A pull that's interrupted throws nothing.
pub fn lose_grip() {
  @grip = none
  session.set_hand(:empty)
}

// A key that's let go in another window is never reported.
task lose_grip_on_leaving {
  loop {
    await Window.wait_for(["blur"])
    lose_grip()
  }
}
