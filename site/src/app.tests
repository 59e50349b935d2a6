// The game from its first throw to its last.
import test_tabs { css, wait }
import ./rules/grains { double_on_paper }
import ./testing/player { caption, fling, make_frames_cheap, open_game, pull, sweep, total }
import ./testing/timing { buried_tap_flight, daytime_tap_flight }

with test_tabs

test "pulling the board down and letting go fills the next square" {
  tab = open_game()
  expect tab.texts(css(".tally p")) == ["1 grain", "Square 1 of 64 holds 1"]
  pull(tab, 120.0)
  wait(2s)
  expect total(tab) == "1"
  tab.pointer_up()
  wait(1s)
  expect tab.texts(css(".tally p")) == ["3 grains", "Square 2 of 64 holds 2"]
  expect tab.count(css(".filled")) == 2
}

test "starting over asks first, and then ends even a flight" {
  tab = open_game(square: 40)
  tab.click("Start over")
  tab.click("Cancel")
  expect total(tab) == "1,099,511,627,775"

  fling(tab, 200.0)
  sweep(tab)
  wait(6s)
  expect total(tab) == "1"
  tab.reload()
  expect total(tab) == "1"
}

test "a whole game shows every count exactly, and ends with a grain for the next" {
  set_time_limit(300s)
  tab = open_game()
  make_frames_cheap(tab)
  var here = "1", in_all = "1"
  for square in 2..=64 {
    tab.press("space")
    wait(if square < 20 { daytime_tap_flight } else { buried_tap_flight })
    (here, in_all) = (double_on_paper(here, 0), double_on_paper(in_all, 1))
    expect tab.texts(css(".tally p")) == ["{in_all} grains", "Square {square} of 64 holds {here}"]
    expect tab.count(css(".filled")) == square
  }

  expect not tab.is_visible("Take the grain")

  tab.press("space")
  wait(buried_tap_flight)
  expect total(tab) == "18,446,744,073,709,551,615"
  tab.reload()
  expect caption(tab) == "They kept one grain back. It's for your first square."
  tab.click("Take the grain")
  expect total(tab) == "1"
  tab.press("space")
  wait(daytime_tap_flight)
  expect total(tab) == "3"
}

test "the board still throws after some random fumbling" {
  set_time_limit(240s)
  tab = open_game(square: each(2, 32))
  make_frames_cheap(tab)
  tab.run_random_steps(25)
  tab.press("escape")
  wait(6s)
  filled = tab.count(css(".filled"))
  tab.press("down")
  wait(3s)
  expect tab.count(css(".filled")) == filled + 1
}
