import icons { Icon }
import widgets/dialog
import ./buttons { Button }
import ./grip
import ./guest_book
import ./play
import ./rules/court { courtier_count }
import ./session
import ./sound

pub view Controls() {
  live sound_label = if sound.is_muted { "Unmute" } else { "Mute" }

  <div class="controls">
    if session.world.game.is_buried() or not session.guests.book.is_empty() {
      <Button
        class="ghost book-button"
        aria-haspopup="dialog"
        data-tip="Guest book"
        data-longest={book_label(courtier_count)}
        on.click={guest_book.open()}
      >
        <span>{book_label(session.guests.book.count())}</span>
      </Button>
    }
    <Button
      class="ghost icon"
      aria-label={@sound_label}
      data-tip={@sound_label}
      on.click={sound.toggle()}
    >
      <Icon name={if sound.is_muted { icons.volume_x } else { icons.volume_2 }}/>
    </Button>
    <Button
      class="ghost icon"
      aria-label="Start over"
      data-tip="Start over"
      disabled={session.square == 1 and session.guests.book.is_empty()}
      on.click={ask_to_start_over()}
    >
      <Icon name={icons.rotate_ccw}/>
    </Button>
  </div>
}

fn book_label(met: Int) -> Text { "Met {met} of {courtier_count}" }

action ask_to_start_over() {
  skip if running

  grip.lose()
  is_sure = await dialog.confirm(
    "Sweep away all the rice?",
    detail: "This erases the guest book too. You'll begin again with one grain.",
    accept: "Sweep it away",
    is_destructive: true,
  )
  if not is_sure { return }
  play.begin_new_game()
  session.erase_book()
}
