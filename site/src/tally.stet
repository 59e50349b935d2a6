import ./rules/grains { Square, in_full, last_square, on_square, total }

pub view Tally(square: Square) {
  <div class="squares" aria-hidden="true">
    for rank in reverse 0..8 {
      for file in 0..8 {
        <i class.dark-square={(rank + file) % 2 == 0} class.filled={8 * rank + file < square}></i>
      }
    }
  </div>
  <div class="tally">
    <p class="total">
      <strong id="total">{in_full(total(square))}</strong>
      if square == 1 { " grain" } else { " grains" }
    </p>
    <p id="square">"Square {square} of {last_square} holds {in_full(on_square(square))}"</p>
  </div>
}
