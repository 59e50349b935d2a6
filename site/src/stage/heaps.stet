// Where the rice on the board is, whether it's lying in heaps or flying.
import ../rules/flight { Flight }
import ../rules/grains { Square, on_square }
import ./geometry { Point, ease, mix, ramp, scatter }
import ./sheet { Sheet }

// The first seven squares show every grain. After that, this many stand for the rest.
const most_grains_drawn = 64

// Later squares are under the drift before they're filled.
const last_heap = 28

// Turning by this angle spreads grains evenly, as it does a sunflower's seeds.
const golden_angle = 2.39996

pub data Grain { center: Point, angle: F64 }
pub data Heap { foot: Point, radius: F64 }
pub data Ball { center: Point, radius: F64 }

// One square's rice.
pub data Helping { heap: Heap, balls: List<Ball> = [], grains: List<Grain> }

// Lists the rice from the back of the board to the front.
pub fn helpings(sheet: Sheet, filled: Square, flight: Flight?) -> List<Helping> {
  var found = List<Helping>()
  for square in reverse 1..=min(filled, last_heap) {
    found.push(match flight {
      none => lying(sheet, square)
      some(current) if current.has_split() => falling(sheet, square, current)
      some(current) => rising(sheet, square, current)
    })
  }

  // Every square's rice doubles and moves up one, so the first grain also leaves one behind.
  if flight is some(current) and current.has_split() {
    grain = between(resting(sheet, 1, 0), aloft(1, 0, current), current.lift())
    found.push(Helping { heap: heap_on(sheet, 1, 1.0), grains: [grain] })
  }

  found
}

fn lying(sheet: Sheet, square: Square) -> Helping {
  grains = List.filled_by(grains_drawn(square), i => resting(sheet, square, i))
  Helping { heap: heap_on(sheet, square, 1.0), grains }
}

// A heap rolls up into a ball as it leaves the board.
fn rising(sheet: Sheet, square: Square, flight: Flight) -> Helping {
  lift = flight.lift()
  rolled = ramp(lift, 0.0, 0.45)
  heap = heap_on(sheet, square, 1.0 - rolled)
  center = heap.foot.toward(apex(square, flight), lift)
  grains = List.filled_by(
    grains_drawn(square),
    i => between(resting(sheet, square, i), aloft(square, i, flight), lift),
  )
  Helping { heap, balls: [Ball { center, radius: rolled * ball_radius(square) }], grains }
}

// The ball and each of its grains part in two, and all come down on the next square.
fn falling(sheet: Sheet, square: Square, flight: Flight) -> Helping {
  (lift, next) = (flight.lift(), square + 1)
  rolled = ramp(lift, 0.0, 0.45)
  heap = heap_on(sheet, next, 1.0 - rolled)
  parted = ease(ramp(F64(flight.elapsed - flight.rise_time()), 0.0, 0.4 * F64(flight.rise_time())))
  gap = parted * (15.0 + 0.95 * ball_radius(square))
  balls = [-gap, gap].map(shift => Ball {
    center: heap.foot.toward(apex(square, flight).moved(shift, 0.0), lift),
    radius: rolled * ball_radius(square),
  })

  grains = List.filled_by(2 * grains_drawn(square), i => {
    parent = aloft(square, i / 2, flight)
    side = if i % 2 == 0 { -1.0 } else { 1.0 }
    half = Grain {
      center: parent.center.moved(side * gap, 0.0),
      angle: parent.angle + side * parted,
    }

    between(resting(sheet, next, i % most_grains_drawn), half, lift)
  })

  Helping { heap, balls, grains }
}

fn grains_drawn(square: Square) -> Int { Int(min(on_square(square), most_grains_drawn)) }

fn heap_radius(square: Square) -> F64 {
  if square < 6 { 0.0 } else { 27.0 * (1.12).powi(min(square, last_heap) - 6) }
}

fn ball_radius(square: Square) -> F64 {
  if square < 8 { 0.0 } else { 0.46 * heap_radius(square) }
}

// The squares are filled from the front, so that large heaps don't hide small ones.
// A heap that's wider than its square slides inward, so as not to hang over the edge.
fn heap_on(sheet: Sheet, square: Square, size: F64) -> Heap {
  radius = heap_radius(square)
  margin = min(radius / 76.0, 4.0)
  file = (F64((square - 1) % 8) + 0.5).clamp(margin, 8.0 - margin)
  Heap { foot: sheet.point(file, F64((square - 1) / 8) + 0.5), radius: size * radius }
}

fn resting(sheet: Sheet, square: Square, index: Int) -> Grain {
  Heap { foot, radius } = heap_on(sheet, square, 1.0)
  if radius == 0.0 { return in_rows(foot, index, grains_drawn(square)) }

  Point { x, y } = sunflower(index, grains_drawn(square))
  center = foot.moved(0.92 * radius * x, -0.5 * radius * (1.0 - x.abs()) * (1.0 + y))
  Grain { center, angle: 2.4 * scatter(index, square) - 1.2 }
}

// Grains that are too few for a heap lie in one or two rows, where they can be counted.
fn in_rows(middle: Point, index: Int, count: Int) -> Grain {
  rows = if count > 4 { 2 } else { 1 }
  columns = count / rows
  right = (F64(index / rows) - F64(columns - 1) / 2.0) * min(15.0, 70.0 / F64(columns))
  down = (F64(index % rows) - F64(rows - 1) / 2.0) * 14.0
  Grain { center: middle.moved(right, down), angle: 0.4 * scatter(index, count) - 1.15 }
}

// Where a square's rice hangs. It drifts a little, so that a long hang doesn't look stuck.
fn apex(square: Square, flight: Flight) -> Point {
  foot = heap_on(Sheet { sag: 0.0, lean: 0.0 }, square, 1.0).foot
  highest = 50.0 + 100.0 * scatter(square, 7)
  least_share = mix(0.35, 1.0, ramp(F64(flight.square), 1.0, 24.0))
  top = mix(foot.y, highest, mix(least_share, 1.0, F64(flight.pull) / 100.0))
  from_middle = 2.0 * F64(flight.elapsed) / F64(flight.duration()) - 1.0
  Point(0.9 * foot.x + 20.0, top + 50.0 * from_middle * from_middle)
}

fn aloft(square: Square, index: Int, flight: Flight) -> Grain {
  count = grains_drawn(square)
  spread = max(8.5 * F64(count).sqrt(), 1.7 * ball_radius(square))
  Point { x, y } = sunflower(index, count)
  spin = (scatter(index, square + 100) - 0.5) * (6.0 + F64(flight.elapsed) / 150.0)
  Grain { center: apex(square, flight).moved(spread * x, spread * y), angle: spin }
}

// One of `count` points that fill a circle of radius 1.
fn sunflower(index: Int, count: Int) -> Point {
  (distance, angle) = ((F64(index) / F64(count)).sqrt(), golden_angle * F64(index))
  Point(distance * angle.cos(), distance * angle.sin())
}

fn between(low: Grain, high: Grain, lift: F64) -> Grain {
  Grain { center: low.center.toward(high.center, lift), angle: mix(low.angle, high.angle, lift) }
}
