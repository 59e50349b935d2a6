import ./rules/grains { Square, written_square, written_total }

pub view Tally(square: Square) {
  <div class="squares" aria-hidden="true">
    for rank in reverse 0..8 {
      for file in 0..8 {
        <i class.dark-square={(rank + file) % 2 == 0} class.filled={8 * rank + file < square}></i>
      }
    }
  </div>
  <div class="tally">
    <p class="total">
      <strong id="total">{written_total(square)}</strong>
      if square == 1 { " grain" } else { " grains" }
    </p>
    <p id="square">{written_square(square)}</p>
  </div>
}
