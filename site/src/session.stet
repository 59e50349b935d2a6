// The game that's being played, the guest book, and when each is saved. Only this file can change
// them. Keep handlers out of it, so that they have to come through these functions, and past the
// claims in app.stet.
import ./rules/book { Book }
import ./rules/court { Courtier }
import ./rules/game { Game }
import ./rules/guests { Guests, can_be_met }
import ./rules/hand { Hand }
import ./rules/world { Bow, Happening, Room, World }
import ./saved_book
import ./saved_rice { Beginning, Progress, latest_beginning, most_throws }

data Opening { began: Beginning, world: World, guests: Guests }

// How any game stands as it's opened, whether the page has just loaded or is replacing another.
fn opening(progress: Progress, book: Book) -> Opening {
  Opening { began: progress.began, world: World(throws: progress.throws), guests: Guests(book) }
}

var at_load = opening(saved_rice.load(), saved_book.load())
var began = @at_load.began
pub var world = @at_load.world
pub var guests = @at_load.guests
pub live square = @world.game.counted()

fn replace_game(next: Opening) {
  (@began, @world, @guests) = (next.began, next.world, next.guests)
}

fn write_rice(progress: Progress) {
  // Saving the rice only sets its own slot, so it never touches the saved book.
  claim never uses Storage except [saved_rice.store]
  claim never uses saved_book.store
  claim before Storage.set(_, key, _) { key != saved_book.storage_key }

  saved_rice.store(progress)
}

fn write_book(book: Book) {
  // Saving the book only sets its own slot, so it never touches the saved rice.
  claim never uses Storage except [saved_book.store]
  claim never uses saved_rice.store
  claim before Storage.set(_, key, _) { key != saved_rice.storage_key }

  saved_book.store(book)
}

// Another tab may have begun a newer game or got farther in this one, and then that's what's kept.
fn save_rice() {
  claim write_rice called or (last saved_rice.load returned was and was.began > @began)
  claim before write_rice(now) { now.began == @began }
  claim before write_rice(now) {
    last saved_rice.load returned was
      and (now.began > was.began or (now.began == was.began and now.throws >= was.throws))
  }

  // A reload takes back neither the count nor the courtiers' moves, in any lifetime of play.
  claim before write_rice(now) { Game(throws: now.throws).counted() >= @world.game.counted() }
  claim before write_rice(now) { now.throws >= min(@world.game.throws, 1_000_000_000) }

  saved = saved_rice.load()
  if saved.began > @began { return }
  throws = max(if saved.began == @began { saved.throws } else { 0 }, @world.game.throws_seen())
  write_rice(Progress { throws: min(throws, most_throws), began: @began })
}

// If another tab has begun a newer game, opens that as a reload would, and returns true.
pub fn take_up_newer_game() -> Bool {
  claim never uses Storage except [Storage.get]
  claim last saved_rice.load returned was and result == (was.began > old @began)
  claim if result {
    last saved_rice.load returned was
      and @began == was.began
      and @world.game == Game(throws: was.throws)
  } else {
    @began == old @began and identical(@world, old @world) and identical(@guests, old @guests)
  }

  claim if result {
    last saved_book.load returned was and @guests.book == (old @guests.book).merged(was)
  }

  saved = saved_rice.load()
  if saved.began <= @began { return false }
  replace_game(opening(saved, @guests.book.merged(saved_book.load())))
  true
}

// Gives this tab whoever is in the save, and the save whoever is in this tab.
pub fn share_book() {
  claim before write_book(now) {
    last saved_book.load returned was
      and now == (old @guests.book).merged(was)
      and now == @guests.book
  }

  claim write_book called
    or (last saved_book.load returned was
      and was == (old @guests.book).merged(was)
      and was == @guests.book)

  saved = saved_book.load()
  @guests.catch_up(saved)
  if @guests.book != saved { write_book(@guests.book) }
}

pub fn set_hand(hand: Hand) {
  claim @world.game == old @world.game and identical(@world.hand, hand)

  @world.set_hand(hand)
}

pub fn fit_crowd(room: Room) {
  claim @world.game == old @world.game

  @world.fit_crowd(room)
}

pub fn let_go() {
  spec pull = old @world.hand.pull()
  claim @world.game.throws == old @world.game.throws
  claim if old @world.game.flight is none and pull >= 5 {
    @world.game.flight?.pull == pull
  } else {
    @world.game == old @world.game
  }

  claim @guests.book == old @guests.book

  // What a greeting put on the plaque stays until a throw, and no longer.
  claim if @world.game == old @world.game {
    identical(@guests, old @guests)
  } else {
    @guests.greeted_by_day is none
  }

  if @world.let_go() { @guests.forget_look() }
}

pub fn mark(courtier: Courtier) {
  claim identical(@world, old @world) and @guests.book == old @guests.book

  @guests.mark(courtier)
}

// Returns whether that added them to the book.
pub fn meet(picked: Courtier) -> Bool {
  claim before introduce(courtier) { courtier == picked }
  claim after introduce returned true { write_book called }
  claim before write_book(now) { now == @guests.book }

  is_new = introduce(picked)
  if is_new { write_book(@guests.book) }
  is_new
}

fn introduce(picked: Courtier) -> Bool {
  claim identical(@world, old @world)

  // Apart from what other tabs have done, it gains just the one who's picked, and loses nobody.
  claim last saved_book.load returned was and every courtier: Courtier {
    @guests.book.has(courtier)
      == ((old @guests.book).merged(was).has(courtier)
        or (courtier == picked and can_be_met(picked, @world.game)))
  }

  claim last saved_book.load returned was
    and result
      == (can_be_met(picked, @world.game) and not (old @guests.book).merged(was).has(picked))

  // Catching up afterward could lose the newcomer, if this tab hadn't heard of an erasure.
  @guests.catch_up(saved_book.load())
  @guests.meet(picked, @world.game)
}

pub fn greet(picked: Courtier) {
  // Greeting a friend never changes the book, the count or a flight, nor the save of any of them.
  claim @guests.book == old @guests.book and @world.game == old @world.game
  claim never uses Storage

  // Only the one who's picked bows, and only if they're a friend and it's day.
  claim if @world.game.throws < 31 and @guests.book.has(picked) {
    @guests.greeted_by_day == picked and @world.bows == old @world.bows + [Bow { courtier: picked }]
  } else {
    identical(@guests, old @guests) and identical(@world, old @world)
  }

  if @guests.greet(picked, @world.game) { @world.begin_bow(picked) }
}

pub fn advance(milliseconds: u16) -> Happening? {
  claim World.advance.calls.size == 1
  claim last World.advance returned happened and result == happened
  claim before World.advance(_, passed) { passed == milliseconds }
  claim after World.advance returned some(_) { save_rice called }
  claim if @world.game.counted() != old @world.game.counted() { save_rice called }

  happening = @world.advance(milliseconds)
  if happening is not none { save_rice() }
  happening
}

pub fn start_over() {
  claim before write_rice(_) { @guests.book == old @guests.book }

  // The new game is saved, and it's newer than this tab's and the saved one, whatever the clock
  // says.
  claim write_rice called
  claim before write_rice(now) {
    last saved_rice.load returned was
      and now.throws == 0
      and now.began == @began
      and now.began >= min(max(was.began, old @began) + 1, 1_000_000_000_000_000)
  }

  newest = max(saved_rice.load().began, @began)
  fresh = Progress { began: min(max(Clock.now().ms(), newest + 1), latest_beginning) }
  replace_game(opening(fresh, @guests.book))
  write_rice(fresh)
}

pub fn erase_book() {
  @guests = Guests(@guests.book.merged(saved_book.load()).erased())
  write_book(@guests.book)
}
