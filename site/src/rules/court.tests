fn watchers(round: Round) -> Int { stances(round).count(it => it.is_watching) }
fn stacked(round: Round) -> Int { stances(round).count(it => it.place is :stacked(_)) }

test "as many courtiers are watching as the count says" {
  for round in 0..=100 { expect watchers(round) == watcher_count(round) }
}

test "nobody watches by day, then one does, and at last all of the giant's body does" {
  expect [watchers(0), watchers(1), watchers(16), watchers(17), watchers(32)] == [0, 1, 16, 18, 48]
}

test "the giant is begun in round 4 and has everyone in it by round 25" {
  expect [stacked(3), stacked(4), stacked(24), stacked(25), stacked(99)] == [0, 3, 63, 64, 64]
}

test "everyone watches before the throw that fills the board" {
  for courtier in 0..64 {
    expect List.filled_by(31, i => is_watching(courtier, i + 1)).has(true)
  }
}

test "once the giant is awake, nobody looks away twice in a row" {
  for round in 33..200 {
    for courtier in 0..64 {
      expect is_watching(courtier, round) or is_watching(courtier, round + 1)
    }
  }
}
