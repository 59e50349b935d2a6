// Draws the drift.
import browser
import ../rules/world { World }
import ../stage/drift { Drift }
import ../stage/geometry { Point, ease, mix, ramp, scatter }
import ../stage/heaps { Grain }
import ./pen { Pen }
import ./rice

// How far below the crest each line of dunes is. They crowd together toward the horizon.
const ridges = [0.0, 26.0, 66.0, 124.0, 200.0, 300.0, 420.0, 570.0, 740.0, 930.0, 1150.0]

pub fn draw(pen: Pen, drift: Drift) {
  crest = edge(drift, x => Point(x, min(drift.surface(x, 0.0).y, drift.hem(x).y)))
  pen.polygon(:rice, crest + edge(drift, x => drift.hem(x)).reversed())
  pen.context.save()
  pen.context.clip()
  for i in 1..ridges.size {
    if drift.crest + ridges[i - 1] < drift.underside + 300.0 { draw_dune(pen, drift, i) }
  }

  pen.context.restore()
}

fn edge(drift: Drift, point_at: fn(F64) -> Point) -> List<Point> {
  List.filled_by(161, i => point_at(drift.reach * F64(i - 80) / 80.0))
}

fn draw_dune(pen: Pen, drift: Drift, index: Int) {
  (far, near) = (ridges[index - 1], ridges[index])
  shadow = edge(drift, x => drift.surface(x, mix(far, near, 0.7)))
  pen.polygon(:shaded_rice, shadow + edge(drift, x => drift.surface(x, near)).reversed())
  grains = List.filled_by(share_of_grains(drift, 0.16), i => Grain {
    center: drift.surface(anywhere(drift, i, index), mix(far, near, scatter(i, index + 20))),
    angle: 3.0 * scatter(i, index + 40),
  })

  rice.draw_grains(pen, grains, mix(2.5, 7.0, ramp(near, 0.0, 500.0)), :husk)
}

// Loose grains hang under the drift. They split at the top of the arc, as all the rest do.
pub fn draw_fringe(pen: Pen, drift: Drift, world: World) {
  flight = world.game.flight else return
  is_doubled = world.game.counted() > world.game.filled()
  parted = ease(ramp(F64(flight.elapsed - flight.rise_time()), 0.0, 300.0))
  var grains = List<Grain>()
  for i in 0..share_of_grains(drift, 0.5) {
    x = anywhere(drift, i, 60)
    if not drift.has_rice_at(x) { continue }
    center = drift.hem(x).moved(0.0, 62.0 * drift.lift * scatter(i, 61).powi(3))
    angle = (scatter(i, 62) - 0.5) * (6.0 + F64(flight.elapsed) / 300.0)
    grains.push(Grain { center, angle })
    if is_doubled {
      twin = center.moved(16.0 * parted * angle.cos(), 16.0 * parted * scatter(i, 63))
      grains.push(Grain { center: twin, angle: angle + parted })
    }
  }

  rice.draw_grains(pen, grains, 6.0, :rice)
}

fn share_of_grains(drift: Drift, density: F64) -> Int {
  (density * min(drift.reach, 1500.0)).to_int_clamped()
}

fn anywhere(drift: Drift, index: Int, salt: Int) -> F64 {
  mix(-drift.reach, drift.reach, scatter(index, salt))
}
