// Turns the court's places into points on the stage.
import math { pi }
import ../rules/court { Courtier, Part, Round, Spot, Stance, stances, staring }
import ../rules/world { Room, World, bow_time }
import ./body {
  courtier_height, courtier_width, leg_length, stacked_eye_height, standing_eye_height,
}
import ./drift
import ./geometry { Point, ease, mix, ramp, scatter }
import ./scenery { floor_y, terrace_y }

// The giant stands at the bottom of the stairs, unless it has room to grow down from its tip.
const giant_tip = Point(0.0, 300.0)

// With this much extra floor, the buried court spreads out over it.
const least_depth = 250.0

// `foot` is the middle of the triangle's base, which is its top edge if it's upside down.
// `bow` runs from 0 when they're upright to 1 when their head is lowest.
pub data Figure {
  stance: Stance,
  foot: Point,
  size: F64 = 1.0,
  is_upside_down: Bool = false,
  hop: F64 = 0.0,
  bow: F64 = 0.0,
}

// The point between the eyes.
pub fn Figure.face(self) -> Point {
  up = match @stance.place {
    :standing(_) => leg_length + standing_eye_height
    :stacked(_) => if @is_upside_down { -stacked_eye_height } else { stacked_eye_height }
  }

  @foot.moved(0.0, -(up + @hop) * @size)
}

// How many times its usual size the giant is.
pub fn giant_size(room: Room) -> F64 {
  if room.depth < least_depth { 1.0 } else { mix(1.0, 1.5, ramp(room.depth, 0.0, 700.0)) }
}

// Where a point on the giant goes as it grows. Its sides only get longer, so it hides nobody.
pub fn on_giant(point: Point, room: Room) -> Point { giant_tip.toward(point, giant_size(room)) }

// Each ledge has `spots` on both sides of the palace, and none of them is ever behind the giant.
table Ledge    | spots: Int | y: F64    | inner: F64 | outer: F64 {
  hall_roof    | 2          | 270.0     | 112.0      | 228.0
  wing_roof    | 3          | 330.0     | 232.0      | 404.0
  terrace      | 7          | terrace_y | 225.0      | 860.0
  back_floor   | 12         | 758.0     | 30.0       | 820.0
  middle_floor | 12         | 804.0     | 0.0        | 800.0
  front_floor  | 12         | 850.0     | 20.0       | 840.0
}

// Lists the courtiers from the back of the stage to the front.
pub fn figures(world: World) -> List<Figure> {
  claim result.size == 64
  claim is_permutation(result.map(figure => figure.stance), stances(world.game.round()))
  claim result.count(figure => figure.stance.is_watching) == staring(world.game.round())

  round = world.game.round()
  placed = stances(round).map(stance => match stance.place {
    :stacked(part) => in_giant(stance, part, world.room)
    :standing(spot) => {
      (foot, size) = on_ledge(spot, round, world.room)
      Figure { stance, foot, size, hop: hop(world, stance, foot), bow: bow(world, stance.courtier) }
    }
  })

  prove placed.map(figure => figure.stance) == stances(round)
  placed.sorted_by(figure => figure.foot.y)
}

// Neither the clock, the hand, the flight nor a greeting can stir them, and World keeps the rest
// through a look.
pub proof fn the_buried_keep_still(earlier: World, later: World) {
  require earlier.game.is_buried(), later.game.round() == earlier.game.round()
  require identical(later.room, earlier.room)
  claim identical(figures(later), figures(earlier))
}

// Gives the foot and the size of whoever stands on a spot.
fn on_ledge(spot: Spot, round: Round, room: Room) -> (Point, F64) {
  side = if spot % 2 == 0 { -1.0 } else { 1.0 }
  is_deep = round > 0 and room.depth >= least_depth
  edge = room.reach - (if is_deep { 20.0 } else { 10.0 })
  var index: Int = spot / 2
  for ledge in Ledge.all {
    if index < ledge.spots {
      share = (F64(index) + 0.4 + 0.2 * scatter(spot, round % 100)) / F64(ledge.spots)
      foot = Point(side * mix(ledge.inner, min(ledge.outer, edge), share), ledge.y)
      if not is_deep { return (foot, 1.0) }

      // Every other courtier steps forward, to make a new row or to stand beside the giant.
      step = (index + spot) % 2
      return match ledge {
        :back_floor => on_deep_floor(step, side * share * edge, room)
        :middle_floor => on_deep_floor(2 + step, side * share * edge, room)
        :front_floor => on_deep_floor(4 + step, side * share * edge, room)
        :terrace if index % 2 == 1 =>
          (Point(foot.x, mix(720.0, giant_base(room) - 30.0, F64(index - 1) / 4.0)), 1.0)
        else => (foot, 1.0)
      }
    }

    index -= ledge.spots
  }

  panic("the ledges have fewer spots than the court uses")
}

fn giant_base(room: Room) -> F64 { on_giant(Point(0.0, floor_y), room).y }

// A deep floor has six rows in front of the giant, which grow with it.
fn on_deep_floor(row: Int, x: F64, room: Room) -> (Point, F64) {
  size = mix(1.0, giant_size(room), 0.6)
  (back, front) = (giant_base(room) + 62.0 * size, Ledge.front_floor.y + room.depth - 10.0)
  (Point(x, mix(back, front, F64(row) / 5.0)), size)
}

// The rows hold 15, 13, 11 and so on. In each, the upright ones get into place first, and then
// the others drop head first into the gaps between them.
fn in_giant(stance: Stance, part: Part, room: Room) -> Figure {
  var index: Int = part, upright = 8
  while index >= 2 * upright - 1 {
    index -= 2 * upright - 1
    upright -= 1
  }

  is_upside_down = index >= upright
  column = if is_upside_down { F64(index - upright) + 1.0 } else { F64(index) + 0.5 }
  rows_below = 8 - upright + (if is_upside_down { 1 } else { 0 })
  x = (column - F64(upright) / 2.0) * courtier_width
  foot = on_giant(Point(x, floor_y - F64(rows_below) * courtier_height), room)
  Figure { stance, foot, size: giant_size(room), is_upside_down }
}

// They fidget, and hop twice after each landing, until the rice reaches their feet.
fn hop(world: World, stance: Stance, foot: Point) -> F64 {
  claim if world.game.is_buried() { result == 0.0 }

  if world.game.is_buried() or drift.level(world.fullness()) < foot.y { return 0.0 }
  temper = scatter(stance.courtier, 11)
  delay = foot.x.abs() / 4000.0 + 0.1 * temper
  progress = ramp(world.seconds_since_landing, delay, delay + 0.7)
  cheer = (2.0 * pi * progress).sin().abs() * mix(44.0, 10.0, progress)
  fidget = max((1.3 * world.seconds + 40.0 * temper).sin() - 0.98, 0.0) * 300.0
  cheer + fidget
}

// Someone who's greeted again while they're bowing goes as low as the deeper bow takes them.
fn bow(world: World, courtier: Courtier) -> F64 {
  claim if world.game.is_buried() { result == 0.0 }
  claim if not world.bows.any(it => it.courtier == courtier) { result == 0.0 }

  if world.game.is_buried() { return 0.0 }
  own = world.bows.filter(it => it.courtier == courtier)
  from_upright = own.map(it => min(it.elapsed, bow_time - it.elapsed)).max() else return 0.0
  ease(ramp(F64(from_upright), 0.0, 250.0))
}
