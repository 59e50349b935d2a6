// Where the courtiers stand, and which of them are looking at you.
//
// They are building one enormous courtier out of themselves, since a triangle of eight rows holds
// exactly sixty-four small ones. Each has a part to play in it, and they swap parts every round.

pub const courtier_count = 64
pub const spot_count = 96

// The parts from here up make the giant's head. They keep their backs turned, to give it a face.
pub const first_head_part = 48

// The round in which the giant opens its eyes.
pub const waking_round = 33

pub type Courtier = Int where 0 <= it < courtier_count
pub type Part = Int where 0 <= it < courtier_count
pub type Spot = Int where 0 <= it < spot_count

// How many times the court has moved since it was buried. It's 0 for as long as there's daylight.
pub type Round = Size

// A courtier stands on a spot about the palace until the giant has been built up to their part.
pub type Place = standing(Spot) | stacked(Part)

pub data Stance { courtier: Courtier, place: Place, is_watching: Bool }

// They spend three rounds merely milling about.
fn stacked_count(round: Round) -> Int { (3 * (round - 3)).clamp(0, courtier_count) }

// One more turns to look in each of the first sixteen rounds, and two more in each of the rest.
pub fn watcher_count(round: Round) -> Int { min(round + max(round - 16, 0), first_head_part) }

// Everyone moves up one part in each round. That alone would keep them in the head for sixteen
// rounds, so once the giant is awake they also swap with whoever is half of the court away.
fn swaps(round: Round) -> Int { max(round + 1 - waking_round, 0) }

// The odd multipliers only shuffle. Each shares no factor with the number that it's divided by.
pub fn stance(part: Part, round: Round) -> Stance {
  courtier = (37 * part + 27 * round + 32 * swaps(round)) % courtier_count
  spot = (35 * courtier + 41 * round) % spot_count
  turn_to_look = (29 * part) % first_head_part
  Stance {
    courtier,
    place: if part < stacked_count(round) { :stacked(part) } else { :standing(spot) },
    is_watching: part < first_head_part and turn_to_look < watcher_count(round),
  }
}

pub fn stances(round: Round) -> List<Stance> {
  claim result.size == courtier_count
  claim every part in 0..courtier_count { result[part] == stance(part, round) }

  List.filled_by(courtier_count, part => stance(part, round))
}

pub fn is_watching(courtier: Courtier, round: Round) -> Bool {
  stances(round).any(it => it.courtier == courtier and it.is_watching)
}

pub proof fn everyone_stands_somewhere_new(part: Part, next_part: Part, round: Round, next: Round) {
  require next == round + 1
  require stance(part, round).courtier == stance(next_part, next).courtier
  claim stance(part, round).place != stance(next_part, next).place
}

pub proof fn nobody_is_doubled_or_shares_a_place(one: Part, other: Part, round: Round) {
  require one != other
  claim stance(one, round).courtier != stance(other, round).courtier
  claim stance(one, round).place != stance(other, round).place
}

// No part ever looks away again, and until the giant wakes there is always a part that turns to
// look.
pub proof fn more_are_watching_each_round(round: Round, next: Round) {
  require next == round + 1
  claim every part: Part {
    if stance(part, round).is_watching { stance(part, next).is_watching }
  }

  claim if next < waking_round {
    any part: Part {
      stance(part, next).is_watching and not stance(part, round).is_watching
    }
  }

  // Multiplying by 5 undoes the shuffle by 29, and so finds whose turn it is.
  newcomer = (5 * watcher_count(round)) % first_head_part
  prove if next < waking_round {
    stance(newcomer, next).is_watching and not stance(newcomer, round).is_watching
  }
}

// Multiplying by 45 undoes the shuffle by 37.
spec fn part_of(courtier: Courtier, round: Round) -> Part {
  (45 * courtier + round + 32 * swaps(round)) % courtier_count
}

proof fn everyone_has_a_part(courtier: Courtier, round: Round) {
  claim stance(part_of(courtier, round), round).courtier == courtier
  claim if stance(part_of(courtier, round), round).is_watching { is_watching(courtier, round) }

  prove stances(round)[part_of(courtier, round)] == stance(part_of(courtier, round), round)
}

// The board is filled by the look of round 32.
pub proof fn everyone_watches_before_the_board_is_full(courtier: Courtier) {
  claim any round in 1..32 { is_watching(courtier, round) }

  first = first_turn(courtier, 1)
  prove 1 <= first < 32 and stance(part_of(courtier, first), first).is_watching
  everyone_has_a_part(courtier, first)
}

spec fn first_turn(courtier: Courtier, from: Round) -> Round {
  if from >= 32 or stance(part_of(courtier, from), from).is_watching { return from }
  first_turn(courtier, from + 1)
}

pub proof fn everyone_watches_in_one_of_two_looks(courtier: Courtier, round: Round, next: Round) {
  require round >= waking_round, next == round + 1
  claim is_watching(courtier, round) or is_watching(courtier, next)

  everyone_has_a_part(courtier, round)
  everyone_has_a_part(courtier, next)
}

// How many of the courtiers are given a stare, counted one by one.
pub spec fn staring(round: Round) -> Int { stances(round).count(it => it.is_watching) }

pub proof fn the_count_is_of_those_who_stare(round: Round) {
  claim staring(round) == watcher_count(round)

  each_turn_goes_to_one_part(watcher_count(round))
}

pub proof fn more_stare_in_each_round(round: Round, next: Round) {
  require next == round + 1
  claim if next <= 32 { staring(next) > staring(round) } else { staring(next) == 48 }

  // Both numbers are the watcher count, which plainly grows.
  the_count_is_of_those_who_stare(next)
  the_count_is_of_those_who_stare(round)
}

spec fn has_had_turn(part: Int, turns: Int) -> Bool { part < 48 and (29 * part) % 48 < turns }

// How many of the first `parts` parts have had one of the first `turns` turns to look.
spec fn turns_had(parts: Int, turns: Int) -> Int {
  if parts <= 0 { return 0 }
  turns_had(parts - 1, turns) + (if has_had_turn(parts - 1, turns) { 1 } else { 0 })
}

proof fn each_turn_goes_to_one_part(turns: Int) {
  require 0 <= turns <= first_head_part
  claim turns_had(courtier_count, turns) == turns
}
