import browser
import icons { Icon }
import widgets/dialog
import ./drawing/courtiers
import ./grip
import ./rules/cast { person }
import ./rules/court { Courtier, courtier_count }
import ./session

// The book is a modal dialog, so no press or key reaches the game while it's open.
pub var is_open = false

pub fn open() {
  grip.lose()
  @is_open = true
}

fn close() { @is_open = false }

pub view GuestBook() {
  // Those met come first, so that a phone doesn't open on a page of silhouettes.
  live places = List
    .filled_by(courtier_count, it => Courtier(it))
    .sorted_by(it => not session.guests.book.has(it))

  <dialog.Dialog class="book" aria-label="Guest book" on.close={close()}>
    <div class="book-top">
      <h2>"Guest book"</h2>
      <button class="ghost icon" aria-label="Close" on.click={close()}>
        <Icon name={icons.x}/>
      </button>
    </div>
    // The list takes the focus, so that the keys that pull the board only scroll it.
    <ol tabindex="0" autofocus aria-label="The courtiers">
      for courtier in @places {
        <li>
          if session.guests.book.has(courtier) {
            <Friend courtier={courtier}/>
          } else {
            <div class="silhouette" aria-hidden="true"></div>
            <p class="muted">"Not yet met"</p>
          }
        </li>
      }
    </ol>
  </dialog.Dialog>
}

view Friend(courtier: Courtier) {
  live friend = person(courtier)

  <canvas
    width="192"
    height="192"
    role="img"
    aria-label="Portrait of {@friend.name}"
    on.mount={paint_portrait(element, courtier)}
  ></canvas>
  <div>
    <h3>{@friend.name}</h3>
    <p class="office">{@friend.office}</p>
    <p>{@friend.line}</p>
  </div>
}

fn paint_portrait(canvas: HTMLCanvasElement, courtier: Courtier) {
  context = canvas.get_context("2d") else return
  courtiers.draw_portrait(context, courtier)
}
