// Who has been met, and what has come of it in this look. Nothing here can change the game.
import ./book { Book }
import ./court { Courtier, is_watching }
import ./game { Game }

pub type Honor = stranger | glow | garland

pub type Guests {
  pub readonly book: Book,

  // The rest is forgotten at each throw. The newcomers are in the order that they were met.
  pub readonly newcomers: List<Courtier> = [],
  pub readonly named: Courtier? = none,
  pub readonly greeted_by_day: Courtier? = none,
  pub readonly last_marked: Courtier? = none,
  pub readonly began_with_everyone: Bool,

  // This changes whenever someone gives their name, so that the plaque reads even the same one out.
  pub readonly announcement_key: Size = 0,
}
  claim if @began_with_everyone {
    every courtier: Courtier { @book.has(courtier) }
  }
  // The plaque never gives a stranger away.
  claim if @greeted_by_day is some(friend) { @book.has(friend) }

// How things stand as a throw begins.
pub fn Guests.new(take book: Book) -> Guests {
  claim result.book == book and result.newcomers.is_empty() and result.named is none
  claim result.greeted_by_day is none
  claim result.began_with_everyone == (every courtier: Courtier { book.has(courtier) })

  Guests { book, began_with_everyone: book.is_full() }
}

// Keeps only the book. A greeting by day is forgotten too.
pub fn Guests.forget_look(edit self) { self = Guests(@book) }

// Whether the buried palace's rice is hanging overhead, and this courtier is looking at you.
pub spec fn can_be_met(courtier: Courtier, game: Game) -> Bool {
  game.throws >= 31
    and game.flight is some(flight)
    and flight.rise_time() <= flight.elapsed <= flight.rise_time() + flight.hang_time()
    and is_watching(courtier, game.round())
}

// Returns whether that added them to the book.
pub fn Guests.meet(edit self, picked: Courtier, game: Game) -> Bool {
  claim result == (can_be_met(picked, game) and not (old @book).has(picked))
  claim every courtier: Courtier {
    @book.has(courtier) == ((old @book).has(courtier) or (result and courtier == picked))
  }

  claim if can_be_met(picked, game) { @named == picked } else { identical(self, old self) }
  claim if result { @newcomers == old @newcomers + [picked] } else { @newcomers == old @newcomers }
  claim @began_with_everyone == old @began_with_everyone

  if not game.is_time_to_meet() or not is_watching(picked, game.round()) { return false }
  @named = picked
  @announcement_key += 1
  if @book.has(picked) { return false }
  @book.add(picked)
  @newcomers.push(picked)
  true
}

// Returns whether they answered. In a look, a friend is greeted by being met again.
pub fn Guests.greet(edit self, picked: Courtier, game: Game) -> Bool {
  claim result == (game.throws < 31 and (old @book).has(picked))
  claim if result { @greeted_by_day == picked } else { identical(self, old self) }
  claim @book == old @book

  if game.is_buried() or not @book.has(picked) { return false }
  @greeted_by_day = picked
  @announcement_key += 1
  true
}

pub fn Guests.mark(edit self, courtier: Courtier) {
  claim identical(self, Guests { ..old self, last_marked: courtier })

  @last_marked = courtier
}

// Who has the keyboard's marker. It goes once they're met, and the next arrow moves on from them.
pub fn Guests.marked(self, game: Game) -> Courtier? {
  courtier = try @last_marked
  if game.is_time_to_meet() and not @book.has(courtier) { courtier } else { none }
}

// Takes in what other tabs have done to the book.
pub fn Guests.catch_up(edit self, saved: Book) {
  claim @book == (old @book).merged(saved)
  claim @began_with_everyone == (old @began_with_everyone and saved.edition <= old @book.edition)

  if saved.edition > @book.edition {
    self = Guests { book: saved, began_with_everyone: false }
  } else {
    @book = @book.merged(saved)
  }
}

pub fn Guests.honor(self, courtier: Courtier) -> Honor {
  if not @book.has(courtier) { return :stranger }
  if @newcomers.has(courtier) { :glow } else { :garland }
}
