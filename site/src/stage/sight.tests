// Whether the hanging rice and the board leave the watchers in sight, however they're pulled about.
import ../rules/world { World }
import ../testing/handling { Move, handle }
import ./camera { Camera }
import ./crowd { figures }
import ./drift { Drift }
import ./sheet { Sheet }

type BuriedSquare = Int where 32 <= it <= 64

fn expect_watchers_in_sight(world: World) {
  drift = Drift(world, Camera { width: 960.0, height: 860.0 }.following(world))
  board_rim = Sheet(world).point(4.0, 0.0).y + 15.0
  for figure in figures(world).filter(it => it.stance.is_watching) {
    eyebrows = figure.foot.y - 45.0
    loose_grains = drift.hem(figure.foot.x).y + 62.0
    expect board_rim < eyebrows and loose_grains < eyebrows
  }
}

// It goes on watching for 120 frames after the last move.
fn play(square: Int, moves: [Move]) {
  var world = World(throws: square - 1)
  handle(edit world, moves + List.filled(6, Move.pause(20)), 16, now => {
    if now.lift() == 1.0 { expect_watchers_in_sight(now) }
  })
}

const slow_throw: List<Move> = [:drag(100, 0), :pause(20), :let_go, :pause(20), :pause(20)]
const flick: List<Move> = [:drag(100, 0), :pause(1), :let_go]

test "no watcher is hidden by the wobble after a quick flick" { play(each(32..=64), flick) }

test "no watcher is hidden by a flick during a look" { play(each(32..=64), slow_throw + flick) }

test "no watcher is hidden by a flurry of pokes during a look" {
  play(each(32..=64), slow_throw + List.filled(29, Move.let_go))
}

test "no watcher is hidden by the hardest pull during a look, straight down or to one side" {
  play(each(32..=64), slow_throw + [Move.drag(100, each(-127, 0, 127))])
}

test "no watcher is hidden by any handling during a look" (
  square: BuriedSquare,
  moves: List<Move>,
) {
  play(square, slow_throw + moves)
}
