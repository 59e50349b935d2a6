// What the keys do to the game.
import widgets/list_keys
import ./grip
import ./play
import ./session
import ./stage/crowd
import ./stage/picking

pub fn press(event: KeyEvent) {
  if event.key == "Escape" { grip.lose() }
  if event.ctrl or event.alt or event.meta { return }
  match event.key {
    " " | "ArrowDown" => hold(event)
    "ArrowLeft" => move_marker(event, :previous)
    "ArrowRight" => move_marker(event, :next)
    "Enter" => pick_marked()
    else => return
  }
}

pub fn lift(event: KeyEvent) {
  if grip.holder is some(:key(name)) and name == event.key { grip.release() }
}

fn hold(event: KeyEvent) {
  event.prevent_default()
  if not event.repeat { grip.take_hold(:key(event.key), :pressing(0)) }
}

fn move_marker(event: KeyEvent, move: list_keys.Move) {
  if not session.world.game.is_time_to_meet() { return }
  event.prevent_default()

  // If a button kept the focus, Enter would press that.
  Window.focus("courtyard")
  (figures, guests) = (crowd.figures(session.world), session.guests)
  stranger = picking.next_stranger(figures, guests.book, guests.last_marked, move) else return
  session.mark(stranger)
}

fn pick_marked() {
  watcher = session.guests.marked(session.world.game) else return
  _ = play.pick_watcher(watcher)
}
