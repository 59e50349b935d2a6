// The line on the plaque. Its comparisons take a grain to weigh 25 milligrams.
import ./court { staring, watcher_count }
import ./game { Game }
import ./grains { Square }

// `knows_you` is whether everyone had been met when the rice was thrown.
pub fn caption(game: Game, knows_you: Bool) -> Text {
  // In every look until the board is full, it gives the number who are staring.
  claim if game.flight is not none and 32 <= game.filled() < 64 {
    if staring(game.round()) == 1 {
      result == "One of them is looking at you."
    } else {
      result == signed_decimal(staring(game.round())) + " of them are looking at you."
    }
  }

  claim (result == "It is looking at you. It knows you.")
    == (knows_you and game.flight is not none and game.filled() == 64)

  proof court.the_count_is_of_those_who_stare(game.round())
  if game.is_look() { return what_you_see(game, knows_you) }
  if game.is_grain_offered() {
    return "They kept one grain back. It's for your first square."
  }

  news(game.filled())
}

pub proof fn the_number_grows_with_each_look(look: Game, next: Game) {
  require look.filled() >= 32, next.throws == look.throws + 1, next.filled() < 64
  claim staring(next.round()) > staring(look.round())

  court.more_stare_in_each_round(look.round(), next.round())
}

fn what_you_see(game: Game, knows_you: Bool) -> Text {
  if game.is_giant_awake() and knows_you { return "It is looking at you. It knows you." }
  if game.is_giant_awake() { return "It is looking at you. It has something for you." }
  match watcher_count(game.round()) {
    1 => "One of them is looking at you."
    count => "{count} of them are looking at you."
  }
}

table news(square: Square) -> Str {
  1       => "Pull the board down and let go. Or hold the space bar, and release it."
  2       => "It split! The court would like to see that again."
  3..=5   => "Each square gets twice as much as the last."
  6..=8   => "A pinch or two. The harder you pull, the higher it flies."
  9..=11  => "A few spoonfuls. The treasurer is not at all worried."
  12..=14 => "Enough for supper. What a generous board."
  15..=17 => "It's spilling a little. Someone has gone for a broom."
  18..=20 => "Those in the front row have stopped hopping."
  21..=24 => "There go the stairs."
  25..=27 => "It outweighs a camel. The roof is thought to be safe."
  28..=31 => "It outweighs an elephant. The roof was not safe."
  32      => "That's the horizon gone, and half the board to go. Fling it all, and look underneath."
  33..=34 => "The harder you pull, the longer you get to look."
  35..=36 => "Something round is being rolled about down there."
  37..=38 => "They never move while you can see them."
  39..=40 => "It outweighs the Eiffel Tower. Nobody has called for help."
  41..=42 => "Muffled voices: “Left a bit. No, your left.”"
  43..=45 => "A long scrape, as of a dome coming loose."
  46..=47 => "They seem to have done this before."
  48..=50 => "It outweighs the Great Pyramid, which may have given them an idea."
  51..=54 => "Someone is standing on the treasurer."
  55..=56 => "That's more rice than the whole world grows in a year."
  57..=59 => "A gong sounds once, and is hushed."
  60..=62 => "They are expecting a guest."
  63      => "It has gone very quiet. One square to go."
  else    => "All sixty-four squares are full, and something has woken. Look once more."
}
