// The guest book, which lists the courtiers who have been met.
import ./court { Courtier, courtier_count }

// It has one place for each courtier, so it can't hold anyone twice.
pub type Book { places: List<Bool> }
  claim @places.size == courtier_count

// Leaves out repeats, and any number that isn't a courtier's.
pub fn Book.listing(numbers: [Int]) -> Book {
  claim every courtier: Courtier { result.has(courtier) == numbers.has(courtier) }

  Book { places: List.filled_by(courtier_count, courtier => numbers.has(courtier)) }
}

pub fn Book.new() -> Book { Book.listing([]) }

pub fn Book.has(self, courtier: Courtier) -> Bool { @places[courtier] }

pub fn Book.count(self) -> Int { @places.count(is_met => is_met) }

pub fn Book.is_empty(self) -> Bool {
  claim result == (every courtier: Courtier { not @has(courtier) })

  not @places.has(true)
}

pub fn Book.is_full(self) -> Bool {
  claim result == (every courtier: Courtier { @has(courtier) })

  not @places.has(false)
}

pub fn Book.add(edit self, newcomer: Courtier) {
  claim every courtier: Courtier {
    @has(courtier) == ((old self).has(courtier) or courtier == newcomer)
  }

  @places[newcomer] = true
}

expect Book.listing([7, 63, 7, 64, -1, 0]).count() == 3
