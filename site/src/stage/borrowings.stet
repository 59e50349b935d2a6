// The pieces of the palace that the courtiers borrow for their giant, and where each has got to.
import math { pi }
import ../rules/court { Round }
import ../rules/world { Room }
import ./crowd { giant_size, on_giant }
import ./geometry { Point }

// These become its turban, its eyes, its arms, its bowl, its chopsticks and its smile.
pub type Prop = dome | gong | banner | basin | flagpole | beads

// A prop stays at a stop from `round` until its next one. Its last stop is on the giant.
data Stop { round: Int, at: Point, angle: F64 }
data Journey { prop: Prop, stops: List<Stop> }

pub data Borrowing {
  prop: Prop,
  at: Point,
  angle: F64,
  size: F64 = 1.0,
  is_home: Bool,
  is_on_giant: Bool,
}

fn stop(round: Int, x: F64, y: F64, angle: F64) -> Stop { Stop { round, at: Point(x, y), angle } }

const journeys: List<Journey> = [
  Journey {
    prop: :dome,
    stops: [
      stop(0, 0.0, 240.0, 0.0), stop(12, 10.0, 232.0, 0.1), stop(18, 52.0, 228.0, 0.22),
      stop(23, 150.0, 254.0, 0.2), stop(28, 0.0, 372.0, -0.06),
    ],
  },
  Journey {
    prop: :banner,
    stops: [
      stop(0, -440.0, 410.0, 0.0),
      stop(7, -260.0, 690.0, pi / 2.0),
      stop(19, -330.0, 440.0, -0.3),
      stop(29, -130.0, 545.0, 1.85),
    ],
  },
  Journey {
    prop: :banner,
    stops: [
      stop(0, 440.0, 410.0, 0.0),
      stop(10, 260.0, 690.0, -pi / 2.0),
      stop(21, 330.0, 440.0, 0.3),
      stop(29, 130.0, 545.0, -1.85),
    ],
  },
  Journey {
    prop: :gong,
    stops: [
      stop(0, -165.0, 590.0, 0.0), stop(3, -290.0, 660.0, 0.0), stop(14, -290.0, 286.0, 0.0),
      stop(22, -160.0, 226.0, 0.0), stop(26, -47.0, 418.0, 0.0),
    ],
  },
  Journey {
    prop: :gong,
    stops: [
      stop(0, 165.0, 590.0, 0.0), stop(5, 290.0, 660.0, 0.0), stop(16, 330.0, 286.0, 0.0),
      stop(27, 47.0, 418.0, 0.0),
    ],
  },
  Journey {
    prop: :basin,
    stops: [
      stop(0, 400.0, 706.0, 0.0), stop(8, -400.0, 706.0, 0.0), stop(24, -330.0, 640.0, 0.0),
      stop(30, -322.0, 474.0, -0.05),
    ],
  },
  Journey {
    prop: :flagpole,
    stops: [stop(0, -222.0, 270.0, 0.0), stop(13, 372.0, 640.0, 0.2), stop(31, 300.0, 500.0, 0.22)],
  },
  Journey {
    prop: :flagpole,
    stops: [stop(0, 222.0, 270.0, 0.0), stop(17, 388.0, 640.0, 0.14), stop(31, 336.0, 504.0, 0.08)],
  },
  Journey {
    prop: :beads,
    stops: [stop(0, 0.0, 296.0, 0.0), stop(20, -320.0, 344.0, 0.0), stop(32, 0.0, 470.0, 0.0)],
  },
]

pub fn borrowings(round: Round) -> List<Borrowing> {
  journeys.map(journey => {
    reached = journey.stops.count(it => it.round <= round)
    Stop { at, angle, .. } = journey.stops[reached - 1]
    is_on_giant = reached == journey.stops.size
    Borrowing { prop: journey.prop, at, angle, is_home: reached == 1, is_on_giant }
  })
}

// From the top of a banner to the ball that becomes a hand.
pub const banner_length = 198.0

// A larger giant has a larger face. Its hands stay where they were, to keep them in the picture.
pub fn Borrowing.fitted(self, room: Room) -> Borrowing {
  at = on_giant(@at, room)
  if @is_in_front() { return Borrowing { ..self, at, size: giant_size(room) } }
  if not @is_on_giant or @prop != :banner { return self }

  hand = @at.moved(-banner_length * @angle.sin(), banner_length * @angle.cos())
  angle = (at.x - hand.x).atan2(hand.y - at.y)
  Borrowing { ..self, at, angle, size: at.distance_to(hand) / banner_length }
}

// Only what's on the giant's head may hide a courtier, since none of those is watching.
pub fn Borrowing.is_in_front(self) -> Bool { @is_on_giant and @prop is :dome | :gong | :beads }

test "nothing is touched by day, and the giant is finished for the throw that fills the board" {
  expect borrowings(0).all(it => it.is_home)
  expect not borrowings(31).all(it => it.is_on_giant)
  expect borrowings(32).all(it => it.is_on_giant)
}
