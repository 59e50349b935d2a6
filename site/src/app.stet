import widgets/dialog
import widgets/tooltips
import ./controls { Controls }
import ./courtyard { Courtyard }
import ./play
import ./tally { Tally }

view Page() {
  <main class="dark" on.keydown={play.press_key(event)} on.keyup={play.lift_key(event)}>
    <header>
      <h1>"Under the Rice"</h1>
      <p role="status">"Pull the board down and let go. Or hold the space bar."</p>
    </header>
    <Courtyard/>
    <footer>
      <Tally square={play.square}/>
      <Controls/>
    </footer>
    <dialog.ConfirmDialog/>
    <tooltips.Tooltips/>
  </main>
}
