// Turns the court's places into points on the stage.
import math { pi }
import ../rules/court { Part, Round, Spot, Stance, stances, staring }
import ../rules/world { World }
import ./drift
import ./geometry { Point, mix, ramp, scatter }

pub const courtier_width = 60.0
pub const courtier_height = 50.0

// The giant stands at the bottom of the stairs.
const giant_foot = 700.0

// `foot` is the middle of the triangle's base, which is its top edge if it's upside down.
pub data Figure { stance: Stance, foot: Point, is_upside_down: Bool = false, hop: F64 = 0.0 }

// Each ledge has `spots` on both sides of the palace, and none of them is ever behind the giant.
table Ledge    | spots: Int | y: F64 | inner: F64 | outer: F64 {
  hall_roof    | 2          | 270.0  | 112.0      | 228.0
  wing_roof    | 3          | 330.0  | 232.0      | 404.0
  terrace      | 7          | 640.0  | 225.0      | 860.0
  back_floor   | 12         | 758.0  | 30.0       | 820.0
  middle_floor | 12         | 804.0  | 0.0        | 800.0
  front_floor  | 12         | 850.0  | 20.0       | 840.0
}

// Lists the courtiers from the back of the stage to the front.
pub fn figures(world: World) -> List<Figure> {
  claim result.size == 64
  claim is_permutation(result.map(figure => figure.stance), stances(world.game.round()))
  claim result.count(figure => figure.stance.is_watching) == staring(world.game.round())

  round = world.game.round()
  placed = stances(round).map(stance => match stance.place {
    :stacked(part) => in_giant(stance, part)
    :standing(spot) => {
      foot = on_ledge(spot, round, world.crowd_reach)
      Figure { stance, foot, hop: hop(world, stance, foot) }
    }
  })

  prove placed.map(figure => figure.stance) == stances(round)
  placed.sorted_by(figure => figure.foot.y)
}

// Neither the clock, the hand nor the flight can stir them, and World keeps the rest through a
// look.
pub proof fn the_buried_keep_still(earlier: World, later: World) {
  require earlier.game.is_buried(), later.game.round() == earlier.game.round()
  require identical(later.crowd_reach, earlier.crowd_reach)
  claim identical(figures(later), figures(earlier))
}

fn on_ledge(spot: Spot, round: Round, reach: F64) -> Point {
  side = if spot % 2 == 0 { -1.0 } else { 1.0 }
  var index: Int = spot / 2
  for ledge in Ledge.all {
    if index < ledge.spots {
      share = (F64(index) + 0.4 + 0.2 * scatter(spot, round % 100)) / F64(ledge.spots)
      return Point(side * mix(ledge.inner, min(ledge.outer, reach - 10.0), share), ledge.y)
    }

    index -= ledge.spots
  }

  panic("the ledges have fewer spots than the court uses")
}

// The rows hold 15, 13, 11 and so on. In each, the upright ones get into place first, and then
// the others drop head first into the gaps between them.
fn in_giant(stance: Stance, part: Part) -> Figure {
  var index: Int = part, upright = 8
  while index >= 2 * upright - 1 {
    index -= 2 * upright - 1
    upright -= 1
  }

  is_upside_down = index >= upright
  column = if is_upside_down { F64(index - upright) + 1.0 } else { F64(index) + 0.5 }
  rows_below = 8 - upright + (if is_upside_down { 1 } else { 0 })
  x = (column - F64(upright) / 2.0) * courtier_width
  Figure { stance, foot: Point(x, giant_foot - F64(rows_below) * courtier_height), is_upside_down }
}

// They fidget, and hop twice after each landing, until the rice reaches their feet.
fn hop(world: World, stance: Stance, foot: Point) -> F64 {
  claim if world.game.is_buried() { result == 0.0 }

  if world.game.is_buried() or drift.level(world.fullness()) < foot.y { return 0.0 }
  temper = scatter(stance.courtier, 11)
  delay = foot.x.abs() / 4000.0 + 0.1 * temper
  progress = ramp(world.seconds_since_landing, delay, delay + 0.7)
  cheer = (2.0 * pi * progress).sin().abs() * mix(44.0, 10.0, progress)
  fidget = max((1.3 * world.seconds + 40.0 * temper).sin() - 0.98, 0.0) * 300.0
  cheer + fidget
}
