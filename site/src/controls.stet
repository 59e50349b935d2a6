import icons { Icon }
import widgets/dialog
import ./play
import ./rules/court { courtier_count }
import ./session

pub view Controls() {
  live sound_label = if play.is_muted { "Unmute" } else { "Mute" }

  <div class="controls">
    if session.world.game.is_buried() or not session.guests.book.is_empty() {
      <button
        class="ghost book-button"
        aria-haspopup="dialog"
        data-tip="Guest book"
        data-longest={book_label(courtier_count)}
        on.keydown={play.keep_key_for_button(event)}
        on.click={play.open_book()}
      >
        <span>{book_label(session.guests.book.count())}</span>
      </button>
    }
    <button
      class="ghost icon"
      aria-label={@sound_label}
      data-tip={@sound_label}
      on.keydown={play.keep_key_for_button(event)}
      on.click={play.toggle_sound()}
    >
      <Icon name={if play.is_muted { icons.volume_x } else { icons.volume_2 }}/>
    </button>
    <button
      class="ghost icon"
      aria-label="Start over"
      data-tip="Start over"
      disabled={session.square == 1 and session.guests.book.is_empty()}
      on.keydown={play.keep_key_for_button(event)}
      on.click={ask_to_start_over()}
    >
      <Icon name={icons.rotate_ccw}/>
    </button>
  </div>
}

fn book_label(met: Int) -> Text { "Met {met} of {courtier_count}" }

action ask_to_start_over() {
  skip if running

  play.lose_grip()
  is_sure = await dialog.confirm(
    "Sweep away all the rice?",
    detail: "This erases the guest book too. You'll begin again with one grain.",
    accept: "Sweep it away",
    is_destructive: true,
  )
  if not is_sure { return }
  play.start_over()
  session.erase_book()
}
