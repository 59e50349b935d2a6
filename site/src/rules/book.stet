// The guest book, which lists the courtiers who have been met.
import ./court { Courtier, courtier_count }

// Nobody could start over this often. It keeps a forged save from overflowing.
const last_edition = 1_000_000_000

// How many times the book has been erased. That's how a tab tells an erased book from a lost one.
pub type Edition = Int where 0 <= it <= last_edition

// It has one place for each courtier, so it can't hold anyone twice.
pub type Book { places: List<Bool>, pub readonly edition: Edition }
  claim @places.size == courtier_count

// Leaves out repeats, and any number that isn't a courtier's.
pub fn Book.listing(numbers: [Int], edition: Edition = 0) -> Book {
  claim result.edition == edition
  claim every courtier: Courtier { result.has(courtier) == numbers.has(courtier) }

  Book { places: List.filled_by(courtier_count, courtier => numbers.has(courtier)), edition }
}

pub fn Book.new() -> Book { Book.listing([]) }

pub fn Book.numbers(self) -> List<Int> {
  claim every courtier: Courtier { result.has(courtier) == @has(courtier) }

  List.filled_by(courtier_count, courtier => courtier).filter(courtier => @has(courtier))
}

pub fn Book.has(self, courtier: Courtier) -> Bool { @places[courtier] }

pub fn Book.count(self) -> Int { @places.count(is_met => is_met) }

pub fn Book.is_empty(self) -> Bool {
  claim result == (every courtier: Courtier { not @has(courtier) })

  not @places.has(true)
}

pub fn Book.is_full(self) -> Bool {
  claim result == (every courtier: Courtier { @has(courtier) })

  not @places.has(false)
}

pub fn Book.add(edit self, newcomer: Courtier) {
  claim every courtier: Courtier {
    @has(courtier) == ((old self).has(courtier) or courtier == newcomer)
  }

  @places[newcomer] = true
}

// Everyone who's in either book, unless the saved one has been erased since this one was read.
pub fn Book.merged(self, saved: Book) -> Book {
  claim result.edition == max(@edition, saved.edition)
  claim every courtier: Courtier {
    result.has(courtier) == (saved.has(courtier) or (@has(courtier) and saved.edition <= @edition))
  }

  if saved.edition > @edition { return saved }
  Book { ..self, places: List.filled_by(courtier_count, it => @has(it) or saved.has(it)) }
}

pub fn Book.erased(self) -> Book {
  claim every courtier: Courtier { not result.has(courtier) }
  claim result.edition == min(@edition + 1, 1_000_000_000)

  Book.listing([], edition: min(@edition + 1, last_edition))
}

expect Book.listing([7, 63, 7, 64, -1, 0]).count() == 3
