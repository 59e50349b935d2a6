// Who the courtiers are. The guest book saves their places in this list, so keep its order.
import ./court { Courtier, courtier_count }

pub data Person { name: Text, office: Text, line: Text }

pub fn person(courtier: Courtier) -> Person {
  (name, office, line) = people[courtier]
  Person { name, office, line }
}

const people: List<(Text, Text, Text)> = [
  ("Abelard", "Treasurer", "Did the sum as far as square nine, and approved it."),
  ("Bahar", "Keeper of the Broom", "Has asked for a second broom."),
  ("Casimir", "Court Astronomer", "Reports that the sky is closer than it was."),
  ("Dalia", "Head Cook", "Had been planning noodles."),
  ("Emeka", "Royal Architect", "Would like it noted that the walls held."),
  ("Farah", "Grand Vizier", "Advised against this, as of this morning."),
  ("Gaspard", "Chess Master", "Is waiting for the board to be free."),
  ("Hana", "Lamplighter", "Has never felt so needed."),
  ("Idris", "Sundial Attendant", "Is between duties."),
  ("Jorun", "Captain of the Guard", "Has the rice surrounded, from the inside."),
  ("Kaveh", "Poet Laureate", "Has used “nice” and “twice”, and is worried."),
  ("Leela", "Court Mathematician", "Did say."),
  ("Mansur", "Minister of Plenty", "Is taking the credit."),
  ("Nilofer", "Head Gardener", "Is calling it mulch."),
  ("Osric", "Doorkeeper", "Regrets that it opens outward."),
  ("Parvin", "Royal Taster", "Has cleared eleven grains so far."),
  ("Quirin", "Herald", "Announced each grain, at first."),
  ("Roxana", "Mapmaker", "Finished the new map in no time."),
  ("Sunil", "Weather Officer", "Expects more of the same, then double."),
  ("Tamsin", "Tax Collector", "Used to accept payment in rice."),
  ("Ulric", "Falconer", "Is teaching the falcon to walk."),
  ("Vashti", "Court Physician", "Recommends fresh air."),
  ("Wen", "Archivist", "Has filed it under R."),
  ("Ximena", "Visiting Ambassador", "Assumes that this is the custom."),
  ("Yusuf", "Keeper of the Granary", "Keeps the only empty room in the kingdom."),
  ("Zenobia", "Admiral", "Last saw the fleet at square thirty."),
  ("Anouk", "Jester", "Feels that it may be too soon."),
  ("Bashir", "Striker of the Gong", "Put it down for one minute."),
  ("Cosima", "Mistress of Etiquette", "Has ruled that one does not mention it."),
  ("Darius", "Elephant Keeper", "Resents the comparison."),
  ("Esme", "Window Cleaner", "Does insides only."),
  ("Florian", "Court Painter", "Is out of white."),
  ("Gulnar", "Soothsayer", "Foresaw a tall stranger."),
  ("Hamid", "Night Watchman", "Is owed a good deal of overtime."),
  ("Ilse", "Chief Justice", "Finds that a promise is a promise."),
  ("Jalal", "Master of Weddings", "Asks that guests throw petals."),
  ("Kamala", "Inspector of Roofs", "Stands by the report, though not under it."),
  ("Lorcan", "Rat Catcher", "Has offered terms."),
  ("Mirabel", "Dancing Teacher", "Invented the hop."),
  ("Nasim", "Fan Bearer", "Has been asked to stop."),
  ("Odile", "Spymaster", "Is under cover."),
  ("Pasco", "Postmaster", "Advises allowing an extra day."),
  ("Qamar", "Keeper of the Fountain", "Begs everyone not to add water."),
  ("Rustam", "Royal Champion", "Has challenged it, and awaits a reply."),
  ("Sabine", "Auditor", "Makes it one short."),
  ("Tariq", "Court Philosopher", "Cannot say which grain made it a heap."),
  ("Uma", "Lookout", "Has nothing new to report."),
  ("Viggo", "Carpet Bearer", "Has swept what he could under it."),
  ("Wilma", "Chronicler", "Has begun writing “ditto”."),
  ("Xavier", "Cupbearer", "Keeps one hand over it."),
  ("Yara", "Royal Tailor", "Knows one pattern."),
  ("Zubin", "Bandmaster", "Is sure that there used to be more tune."),
  ("Amara", "Keeper of the Keys", "Dropped them at about square twenty."),
  ("Benedek", "Alchemist", "Was trying for gold."),
  ("Chandra", "Parasol Bearer", "Did what could be done."),
  ("Dov", "Minister of Works", "Denies that anything is being built."),
  ("Eudora", "Librarian", "Approves of the hush."),
  ("Firuz", "Master of the Hunt", "Is looking for the horse."),
  ("Greta", "Keeper of the Salt", "Is going to need a moment."),
  ("Hiro", "Page", "Was told to wait here."),
  ("Imani", "Royal Hatter", "Is reconsidering brims."),
  ("Jasper", "Heir Apparent", "Is less apparent than he was."),
  ("Kesi", "Chair of the Inquiry", "Suspects the board."),
  ("Sissa", "Inventor of Chess", "Thought it a modest request."),
]

test "every courtier has a name, an office and a line of their own" {
  everyone = List.filled_by(courtier_count, courtier => person(courtier))
  words = everyone.flat_map(it => [it.name, it.office, it.line])
  expect people.size == 64 and Set.of(words).size == 3 * 64 and not words.any(it => it.is_blank())
}
