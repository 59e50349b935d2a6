import ./grains { total }

fn tonnes(square: Square) -> u64 { total(square) / 40_000_000 }

test "the rice outweighs what the plaque says it does" {
  for square in 1..=64 {
    line = news(square)
    if line.contains("camel") { expect total(square) / 40_000 > 700 }
    if line.contains("elephant") { expect tonnes(square) >= 6 }
    if line.contains("Eiffel") { expect tonnes(square) > 10_100 }
    if line.contains("Pyramid") { expect tonnes(square) > 6_000_000 }
    if line.contains("whole world") { expect tonnes(square) > 850_000_000 }
  }
}
