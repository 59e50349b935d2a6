// The game that's being played, its save, and the guest book. Only this file can change them.
// Keep handlers out of it, so that they have to come through these functions, and past the claims
// in app.stet.
import json { Json }
import storage
import ./rules/court { Courtier }
import ./rules/game { Game }
import ./rules/guests { Guests, can_be_met }
import ./rules/hand { Hand }
import ./rules/world { Bow, Happening, Room, World }
import ./saved_book { book_key, read_book, write_book }

// Nobody could throw this often in sixty years. It keeps a forged save from overflowing.
const most_throws = 1_000_000_000

// No clock gets this far, so this too only keeps a forged save from overflowing.
const latest_beginning = 1_000_000_000_000_000

// When the player began a game, in milliseconds, or 0 for the one that they were given. It tells
// games apart and puts them in order. A count of them would start again if the save were lost.
type Beginning = Int where 0 <= it <= latest_beginning

data Progress { throws: Int = 0, began: Beginning = 0 } where 0 <= throws <= most_throws
Progress is Json

pub const progress_key = "progress"

live progress = storage.slot(progress_key, Progress {})

var began = read_save().began
pub var world = saved_world()
pub var guests = Guests(read_book())
pub live square = @world.game.counted()

fn saved_world() -> World { World(throws: read_save().throws) }

// This asks the storage itself, since a tab that was frozen hasn't heard of the others' saves.
fn read_save() -> Progress {
  text = Storage.get(:local, progress_key) else return Progress {}
  json.try_decode<Progress>(text) else Progress {}
}

fn write_save(saved: Progress) {
  // Saving the rice never touches the saved book, by its own function or by its key.
  claim never uses write_book
  claim before Storage.set(_, key, _) { key != book_key }

  @progress.set(saved)
}

// Another tab may have begun a newer game or got farther in this one, and then that's what's kept.
fn save() {
  claim write_save called or (last read_save returned was and was.began > @began)
  claim before write_save(now) { now.began == @began }
  claim before write_save(now) {
    last read_save returned was
      and (now.began > was.began or (now.began == was.began and now.throws >= was.throws))
  }

  // A reload takes back neither the count nor the courtiers' moves, in any lifetime of play.
  claim before write_save(now) { Game(throws: now.throws).counted() >= @world.game.counted() }
  claim before write_save(now) { now.throws >= min(@world.game.throws, 1_000_000_000) }

  saved = read_save()
  if saved.began > @began { return }
  throws = max(if saved.began == @began { saved.throws } else { 0 }, @world.game.throws_seen())
  write_save(Progress { throws: min(throws, most_throws), began: @began })
}

// If another tab has begun a newer game, opens that as a reload would, and returns true.
pub fn take_up_newer_game() -> Bool {
  claim never uses Storage except [Storage.get]
  claim last read_save returned was and result == (was.began > old @began)
  claim if result {
    last read_save returned was and @began == was.began and @world.game == Game(throws: was.throws)
  } else {
    @began == old @began and identical(@world, old @world) and identical(@guests, old @guests)
  }

  claim if result {
    last read_book returned was and @guests.book == (old @guests.book).merged(was)
  }

  saved = read_save()
  if saved.began <= @began { return false }
  @began = saved.began
  @world = World(throws: saved.throws)
  @guests = Guests(@guests.book.merged(read_book()))
  true
}

// Gives this tab whoever is in the save, and the save whoever is in this tab.
pub fn share_book() {
  claim before write_book(now) {
    last read_book returned was and now == (old @guests.book).merged(was) and now == @guests.book
  }

  claim write_book called
    or (last read_book returned was
      and was == (old @guests.book).merged(was)
      and was == @guests.book)

  saved = read_book()
  @guests.catch_up(saved)
  if @guests.book != saved { write_book(@guests.book) }
}

pub fn set_hand(hand: Hand) {
  claim @world.game == old @world.game and identical(@world.hand, hand)

  @world.set_hand(hand)
}

pub fn fit_crowd(room: Room) {
  claim @world.game == old @world.game

  @world.fit_crowd(room)
}

pub fn let_go() {
  spec pull = old @world.hand.pull()
  claim @world.game.throws == old @world.game.throws
  claim if old @world.game.flight is none and pull >= 5 {
    @world.game.flight?.pull == pull
  } else {
    @world.game == old @world.game
  }

  claim @guests.book == old @guests.book

  // What a greeting put on the plaque stays until a throw, and no longer.
  claim if @world.game == old @world.game {
    identical(@guests, old @guests)
  } else {
    @guests.greeted_by_day is none
  }

  if @world.let_go() { @guests = Guests(@guests.book) }
}

pub fn mark(courtier: Courtier) {
  claim identical(@world, old @world) and @guests.book == old @guests.book

  @guests.mark(courtier)
}

// Returns whether that added them to the book.
pub fn meet(picked: Courtier) -> Bool {
  claim before introduce(courtier) { courtier == picked }
  claim after introduce returned true { write_book called }
  claim before write_book(now) { now == @guests.book }

  is_new = introduce(picked)
  if is_new { write_book(@guests.book) }
  is_new
}

fn introduce(picked: Courtier) -> Bool {
  claim identical(@world, old @world)

  // Apart from what other tabs have done, it gains just the one who's picked, and loses nobody.
  claim last read_book returned was and every courtier: Courtier {
    @guests.book.has(courtier)
      == ((old @guests.book).merged(was).has(courtier)
        or (courtier == picked and can_be_met(picked, @world.game)))
  }

  claim last read_book returned was
    and result
      == (can_be_met(picked, @world.game) and not (old @guests.book).merged(was).has(picked))

  // Catching up afterward could lose the newcomer, if this tab hadn't heard of an erasure.
  @guests.catch_up(read_book())
  @guests.meet(picked, @world.game)
}

pub fn greet(picked: Courtier) {
  // Greeting a friend never changes the book, the count or a flight, nor the save of any of them.
  claim @guests.book == old @guests.book and @world.game == old @world.game
  claim never uses Storage

  // Only the one who's picked bows, and only if they're a friend and it's day.
  claim if @world.game.throws < 31 and @guests.book.has(picked) {
    @guests.greeted_by_day == picked and @world.bows == old @world.bows + [Bow { courtier: picked }]
  } else {
    identical(@guests, old @guests) and identical(@world, old @world)
  }

  if @guests.greet(picked, @world.game) { @world.begin_bow(picked) }
}

pub fn advance(milliseconds: u16) -> Happening? {
  claim World.advance.calls.size == 1
  claim last World.advance returned happened and result == happened
  claim before World.advance(_, passed) { passed == milliseconds }
  claim after World.advance returned some(_) { save called }
  claim if @world.game.counted() != old @world.game.counted() { save called }

  happening = @world.advance(milliseconds)
  if happening is not none { save() }
  happening
}

pub fn start_over() {
  claim before write_save(_) { @guests.book == old @guests.book }

  // The new game is saved, and it's newer than this tab's and the saved one, whatever the clock
  // says.
  claim write_save called
  claim before write_save(now) {
    last read_save returned was
      and now.throws == 0
      and now.began == @began
      and now.began >= min(max(was.began, old @began) + 1, 1_000_000_000_000_000)
  }

  newest = max(read_save().began, @began)
  @began = min(max(Clock.now().ms(), newest + 1), latest_beginning)
  @world = World()
  @guests = Guests(@guests.book)
  write_save(Progress { began: @began })
}

pub fn erase_book() {
  @guests = Guests(@guests.book.merged(read_book()).erased())
  write_book(@guests.book)
}
