// The space bar and Enter go to either a button or the game, and never to both.
import browser

// While this has the focus, those two keys press it, and don't reach the game. A dialog's buttons
// can be plain ones, since no key leaves a dialog.
pub view Button(children: view(), ...button) {
  <button on.keydown={if event.key is " " | "Enter" { event.stop_propagation() }} ...>
    children()
  </button>
}

// Only the keyboard gives a button the focus. If a pointer left it on one, even by sliding off it,
// the space bar would press that button and not throw the rice.
//
// It listens to the whole document, since the dialogs' and the notice's buttons aren't ours.
pub fn keep_pointer_from_focusing() {
  document.on_pointerdown(
    event => if is_on_button(event) { take_focus_off_buttons() },
    capture: true,
  )
  document.on_mousedown(event => if is_on_button(event) { event.prevent_default() }, capture: true)
}

fn is_on_button(event: Event) -> Bool { event.target?.as<Element>()?.closest("button") is not none }

fn take_focus_off_buttons() {
  button = document.active_element?.closest("button") else return
  if button.closest("dialog") is some(dialog) { dialog.focus() } else { Window.focus("courtyard") }
}
