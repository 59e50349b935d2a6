// Which pointer or key has hold of the board. Only that one can move it or let it go.
import ./rules/hand { Hand }
import ./rules/music
import ./session
import ./sound

// A pointer's `x` and `y` are where it took hold.
pub type Holder = pointer(id: Int, x: F64, y: F64, has_greeted: Bool) | key(name: Text)

pub var holder: Holder? = none

// This does nothing if the board is held already.
pub fn take_hold(newcomer: Holder, hand: Hand) {
  if @holder is not none { return }
  @holder = newcomer
  session.set_hand(hand)
}

// Twangs the board, which throws the rice if the pull was hard enough.
pub fn release(is_silent: Bool = false) {
  @holder = none
  if not is_silent {
    sound.play(music.twang(session.world.game.filled(), session.world.hand.pull()))
  }

  // A look should begin with the latest book, and an earlier save may have failed.
  session.share_book()
  session.let_go()
}

// A pull that's interrupted throws nothing.
pub fn lose() {
  @holder = none
  session.set_hand(:empty)
}

// A key that's let go in another window is never reported.
task lose_on_leaving {
  loop {
    await Window.wait_for(["blur"])
    lose()
  }
}
