import ./play
import ./rules/story
import ./session

pub view Plaque() {
  live caption = story.caption(session.world.game)
  live is_twanging = session.world.game.flight is not none and not session.world.game.is_buried()

  <header class.twanging={@is_twanging} class.looking={session.world.game.is_look()}>
    <h1>"Under the Rice"</h1>
    <p role="status">{@caption}</p>
    if session.world.game.is_grain_offered() { <Gift/> }
  </header>
}

view Gift() {
  <button class="gift" on.keydown={play.keep_space_for_button(event)} on.click={play.take_grain()}>
    "Take the grain"
  </button>
}
