import ./buttons { Button }
import ./play
import ./rules/cast { person }
import ./rules/court { Courtier }
import ./rules/story
import ./session

pub view Plaque() {
  live caption = story.caption(session.world.game, session.guests.began_with_everyone)
  live is_twanging = session.world.game.flight is not none and not session.world.game.is_buried()

  <header
    class.twanging={@is_twanging}
    class.greeted={session.guests.greeted_by_day is not none and not session.world.game.is_buried()}
    class.looking={session.world.game.is_look()}
    class.palace-hidden={session.world.game.is_hidden()}
  >
    <h1>"Under the Rice"</h1>
    <p role="status">{@caption}</p>
    <div class="postscript" role="status"><Postscript/></div>
    if session.world.game.is_grain_offered() { <Gift/> }
  </header>
}

// What follows the plaque's own line, if anything does.
view Postscript() {
  if session.world.game.is_look() and session.guests.named is some(courtier) {
    // A new element is read out even if it has the same name as the last.
    <strong class="name" key={session.guests.announcement_key}>{person(courtier).name}</strong>
  } else if session.guests.newcomers.last() is some(newcomer) {
    <Introduction courtier={newcomer}/>
  } else if session.guests.greeted_by_day is some(friend) {
    <Introduction courtier={friend} key={session.guests.announcement_key}/>
  } else if session.guests.book.is_empty() {
    <Hint/>
  }
}

view Introduction(courtier: Courtier) {
  <strong>"{person(courtier).name}, {person(courtier).office}."</strong>
  " {person(courtier).line}"
}

// In a look, the plaque has room for only a few words.
view Hint() {
  if session.world.game.is_look() {
    <small class="hint">"Press to meet them, or use ← → and Enter."</small>
  } else if session.world.game.is_buried() {
    "While the rice is up, press anyone who's looking at you to meet them. Or use ← → and Enter."
  }
}

view Gift() {
  <Button class="gift" on.click={play.take_grain()}>"Take the grain"</Button>
}
