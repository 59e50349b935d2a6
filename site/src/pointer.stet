// What a mouse or a finger does on the canvas.
import ./grip
import ./play
import ./rules/game { gentlest_throw }
import ./rules/hand { Hand }
import ./rules/world { World }
import ./session
import ./sound
import ./stage/camera { Camera }
import ./stage/crowd
import ./stage/drift { Drift }
import ./stage/geometry { Point }
import ./stage/picking

// What a press came to, apart from taking hold of the board.
type Encounter = nobody | meeting | greeting

pub fn grab(event: PointerEvent) {
  if event.button != 0 { return }
  shown = play.shown_world()
  camera = Camera { width: event.width, height: event.height }.following(shown)
  point = camera.point_at(event.x, event.y)
  encounter = if shown.game.is_buried() {
    press_watcher(shown, camera, point)
  } else {
    press_friend(shown, camera, point)
  }

  has_greeted = encounter == :greeting
  grip.take_hold(:pointer(event.id, event.x, event.y, has_greeted), :dragging(0, 0.0))
}

// In a look, a press meets a stranger or greets a friend.
fn press_watcher(shown: World, camera: Camera, point: Point) -> Encounter {
  claim if result == :greeting { sound.play never called }

  watcher = picking.pressed(crowd.figures(shown), point, camera.scale()) else return :nobody
  if play.pick_watcher(watcher) { return :meeting }
  if shown.game.is_time_to_meet() { :greeting } else { :nobody }
}

// By day, a press can only greet a friend.
fn press_friend(shown: World, camera: Camera, point: Point) -> Encounter {
  claim never uses sound.play

  (figures, book, drift) = (crowd.figures(shown), session.guests.book, Drift(shown, camera))
  friend = picking.pressed_friend(figures, book, drift, point, camera.scale()) else return :nobody
  session.greet(friend)
  :greeting
}

pub fn drag(event: PointerEvent) {
  if grip.holder is some(:pointer(id, x, y, _)) and id == event.id {
    (down, height) = (whole_pixels(event.y - y), whole_pixels(event.height))
    session.set_hand(Hand.dragged(down, event.x - x, height))
  }
}

fn whole_pixels(length: F64) -> Int { length.round().to_int_clamped() }

pub fn lift(event: PointerEvent) {
  if grip.holder is some(:pointer(id, _, _, has_greeted)) and id == event.id {
    // A greeting makes no sound, so its press doesn't twang unless it has become a pull.
    grip.release(is_silent: has_greeted and session.world.hand.pull() < gentlest_throw)
  }
}
