// The sky above the rice. In the board's second half, the heap climbs past everything in it.
import ../stage/camera { Camera }
import ../stage/drift { Drift }
import ../stage/geometry { Point, both_sides, mix, origin, ramp, scatter }
import ./paint { Paint }
import ./pen { Pen }

// Each sight reaches the horizon as square `met_at` is filled. `across` runs from -1 to 1.
table Sight     | met_at: F64 | across: F64 {
  cloud         | 33.4        | -0.35
  kite          | 35.0        | 0.55
  high_cloud    | 36.6        | 0.1
  cranes        | 38.6        | -0.25
  balloon       | 41.5        | 0.45
  flying_carpet | 45.0        | -0.2
  moon          | 49.0        | 0.4
  comet         | 53.5        | -0.2
  red_planet    | 56.5        | 0.5
  ringed_planet | 60.5        | -0.15
  far_sun       | 66.0        | 0.55
}

// The sky turns to each of these colors during the throw from the square that's given.
const hours = [(38.0, Paint.yellow), (43.0, Paint.wall), (47.0, Paint.ink)]

pub fn draw_sky(pen: Pen, camera: Camera, drift: Drift, fullness: F64) {
  // The sky's lower edge is hidden in the thick of the drift.
  bottom = drift.crest + 400.0
  if bottom < camera.top() { return }

  pen.block(:sky, 0.0, 2.0 * drift.reach, camera.top(), bottom)
  for (square, paint) in hours {
    pen.faded(
      ramp(fullness, square, square + 1.0),
      () => pen.block(paint, 0.0, 2.0 * drift.reach, camera.top(), bottom),
    )
  }

  pen.faded(ramp(fullness, 47.0, 51.0), () => draw_stars(pen, drift, fullness))
}

fn draw_stars(pen: Pen, drift: Drift, fullness: F64) {
  for i in 0..220 {
    height = 1600.0 * (scatter(i, 70) - fullness / 90.0).floor_mod(1.0) - 300.0
    star = Point(mix(-drift.reach, drift.reach, scatter(i, 71)), drift.crest - height)
    pen.disc(if i % 3 == 0 { :yellow } else { :cloud }, star, 1.0 + 2.2 * scatter(i, 72))
  }
}

// A throw carries the sights up with it, so that none is left hanging over the palace.
pub fn draw_sights(pen: Pen, drift: Drift, fullness: F64, seconds: F64) {
  for sight in Sight.all {
    y = 68.0 * (max(fullness, 32.0) - sight.met_at)
    if y > 260.0 { continue }
    bob = 6.0 * (seconds + sight.met_at).sin() * ramp(y, 0.0, -80.0)
    center = Point(sight.across * drift.reach, min(drift.crest, 0.0) + y + bob)
    pen.placed(center, 0.0, 1.0, () => draw_sight(pen, sight))
  }
}

fn draw_sight(pen: Pen, sight: Sight) {
  match sight {
    :cloud | :high_cloud => draw_cloud(pen, origin)
    :kite => draw_kite(pen)
    :cranes => for i in -2..=2 {
      draw_crane(pen, Point(58.0 * F64(i), 24.0 * F64(i.abs()) - 40.0))
    }
    :balloon => draw_balloon(pen)
    :flying_carpet => draw_flying_carpet(pen)
    :moon => draw_globe(pen, :trim, :gold, 1.0)
    :comet => draw_comet(pen)
    :red_planet => draw_globe(pen, :wall, :coral, 0.6)
    :ringed_planet => draw_ringed_planet(pen)
    :far_sun => pen.disc(:sun, origin, 34.0)
  }
}

pub fn draw_cloud(pen: Pen, foot: Point) {
  pen.half_disc(:cloud, foot, 46.0)
  pen.half_disc(:cloud, foot.moved(-56.0, 0.0), 28.0)
  pen.half_disc(:cloud, foot.moved(54.0, 0.0), 33.0)
}

fn draw_kite(pen: Pen) {
  pen.placed(origin, 0.4, 1.0, () => {
    pen.line(:ink, 2.0, List.filled_by(13, i => Point(8.0 * F64(i).sin(), 56.0 + 7.0 * F64(i))))
    pen.triangle(:yellow, origin, 64.0, 30.0)
    pen.triangle(:coral, origin, 64.0, -58.0)
  })
}

fn draw_crane(pen: Pen, body: Point) {
  pen.line(:ink, 4.0, [
    body.moved(-22.0, -4.0),
    body.moved(-10.0, -9.0),
    body,
    body.moved(10.0, -9.0),
    body.moved(22.0, -4.0),
  ])
}

fn draw_balloon(pen: Pen) {
  for side in both_sides {
    pen.line(:ink, 2.0, [Point(side * 42.0, 4.0), Point(side * 11.0, 52.0)])
  }

  pen.block(:doorway, 0.0, 28.0, 50.0, 70.0)
  for (paint, half_width) in [(Paint.coral, 56.0), (Paint.turquoise, 36.0), (Paint.coral, 13.0)] {
    pen.oval(paint, Point(0.0, -34.0), half_width, 58.0)
  }
}

fn draw_flying_carpet(pen: Pen) {
  ripple = List.filled_by(15, i => Point(12.0 * F64(i - 7), 8.0 * (0.55 * F64(i)).sin()))
  for i in 0..6 {
    thread = ripple.map(it => Point(1.14 * it.x + 5.0 * F64(i), it.y - 2.0 - 6.0 * F64(i)))
    pen.line(:doorway, 2.0, thread)
  }

  pen.polygon(:dark_turquoise, ripple + ripple.reversed().map(it => it.moved(28.0, -35.0)))
  for i in 1..14 by 2 {
    pen.triangle(:cloud, ripple[i].moved(14.0, -10.0), 18.0, 16.0)
  }
}

fn draw_globe(pen: Pen, ground: Paint, craters: Paint, size: F64) {
  pen.placed(origin, size, size, () => {
    pen.disc(ground, origin, 84.0)
    pen.disc(craters, Point(-34.0, -26.0), 18.0)
    pen.disc(craters, Point(30.0, 28.0), 23.0)
    pen.disc(craters, Point(26.0, -44.0), 9.0)
  })
}

fn draw_comet(pen: Pen) {
  pen.placed(origin, 1.2, 1.0, () => {
    pen.triangle(:turquoise, origin, 38.0, 230.0)
    pen.triangle(:cloud, origin, 22.0, 140.0)
    pen.disc(:yellow, origin, 20.0)
  })
}

fn draw_ringed_planet(pen: Pen) {
  pen.placed(origin, -0.3, 1.0, () => {
    pen.disc(:turquoise, origin, 58.0)
    pen.oval(:yellow, origin, 120.0, 24.0)
    pen.oval(:dark_turquoise, origin, 82.0, 12.0)
    pen.half_disc(:turquoise, origin.moved(0.0, 1.0), 58.0)
    pen.oval(:turquoise, origin, 58.0, 8.0)
  })
}
