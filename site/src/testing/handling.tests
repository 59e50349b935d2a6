// What a hand can do to the board, for the tests that need no page.
import ../rules/flight { Pull }
import ../rules/world { World }

pub type Frames = Int where 0 <= it <= 20
pub type Move = drag(pull: Pull, across: i8) | hold_key | drop | let_go | pause(Frames)

// `frame` is in milliseconds.
pub fn handle(edit world: World, moves: [Move], frame: u16, after_each_frame: fn(World)) {
  for move in moves {
    match move {
      :drag(pull, across) => world.set_hand(:dragging(pull, F64(across) / 40.0))
      :hold_key => world.set_hand(:pressing(0))
      :drop => world.set_hand(:empty)
      :let_go => _ = world.let_go()
      :pause(frames) => for _ in 0..frames {
        _ = world.advance(frame)
        after_each_frame(world)
      }
    }
  }
}
