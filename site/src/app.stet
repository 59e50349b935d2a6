import widgets/dialog
import widgets/tooltips
import ./controls { Controls }
import ./courtyard { Courtyard }
import ./plaque { Plaque }
import ./play
import ./speaker { Speaker, WebAudio }
import ./tally { Tally }

with Speaker = WebAudio {}

view Page() {
  <main class="dark" on.keydown={play.press_key(event)} on.keyup={play.lift_key(event)}>
    <Plaque/>
    <Courtyard/>
    <footer>
      <Tally square={play.square}/>
      <Controls/>
    </footer>
    <dialog.ConfirmDialog/>
    <tooltips.Tooltips/>
  </main>
}
