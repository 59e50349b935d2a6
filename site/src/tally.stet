import ./rules/grains { Square, last_square, written_square, written_total }

// Once the palace is buried it takes the room of the last square's count, so no look changes its
// size.
pub view Tally(square: Square, is_buried: Bool) {
  <div class="squares" aria-hidden="true">
    for rank in reverse 0..8 {
      for file in 0..8 {
        <i class.dark-square={(rank + file) % 2 == 0} class.filled={8 * rank + file < square}></i>
      }
    }
  </div>
  <div class="tally">
    <p class="total" data-longest={if is_buried { written_total(last_square) } else { none }}>
      <span>
        <strong id="total">{written_total(square)}</strong>
        if square == 1 { " grain" } else { " grains" }
      </span>
    </p>
    <p id="square" data-longest={if is_buried { written_square(last_square) } else { none }}>
      <span>{written_square(square)}</span>
    </p>
  </div>
}
