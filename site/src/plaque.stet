import ./play
import ./rules/story

pub view Plaque() {
  live caption = story.caption(play.world.game)

  <header>
    <h1>"Under the Rice"</h1>
    <p role="status">{@caption}</p>
    if play.world.game.is_grain_offered() {
      <button
        class="gift"
        on.keydown={play.keep_space_for_button(event)}
        on.click={play.start_over()}
      >
        "Take the grain"
      </button>
    }
  </header>
}
