// The palace and the land behind it, apart from the pieces that the courtiers carry off.
import ../stage/camera { Camera }
import ../stage/geometry { Point, both_sides, ramp, scatter }
import ../stage/scenery { floor_y, terrace_y }
import ./heavens { draw_cloud }
import ./pen { Pen }

pub fn draw(pen: Pen, camera: Camera) {
  draw_sky(pen, camera)
  draw_mountains(pen, camera)
  draw_outer_wall(pen, camera)
  for side in both_sides { draw_wing(pen, side) }
  draw_hall(pen)
  draw_floor(pen, camera)
  draw_stairs(pen, camera)
}

// Enough places to fill the canvas with a thing that repeats at this spacing.
fn repeats(camera: Camera, spacing: F64) -> List<(Int, F64)> {
  count = (camera.reach() / spacing).to_int_clamped(0, 200) + 2
  List.filled_by(2 * count, i => (i - count, (F64(i - count) + 0.5) * spacing))
}

fn draw_sky(pen: Pen, camera: Camera) {
  pen.block(:sky, 0.0, 2.0 * camera.reach(), camera.top(), floor_y)
  pen.faded(
    ramp(pen.dusk, 0.6, 0.0),
    () => pen.disc(:sun, Point(0.68 * camera.reach(), 130.0), 74.0),
  )
  for (i, x) in repeats(camera, 520.0) {
    draw_cloud(pen, Point(x + 90.0 * scatter(i, 1), 130.0 + 110.0 * scatter(i, 2)))
  }
}

fn draw_mountains(pen: Pen, camera: Camera) {
  for (i, x) in repeats(camera, 250.0) {
    pen.triangle(:mountain, Point(x, 500.0), 520.0, 170.0 + 80.0 * scatter(i, 3))
  }

  for (i, x) in repeats(camera, 170.0) {
    pen.half_disc(:hill, Point(x, 530.0), 100.0 + 45.0 * scatter(i, 4))
  }
}

fn draw_outer_wall(pen: Pen, camera: Camera) {
  pen.block(:shaded_wall, 0.0, 2.0 * camera.reach(), 470.0, floor_y)
  for (_, x) in repeats(camera, 30.0) { pen.triangle(:shaded_wall, Point(x, 471.0), 30.0, 20.0) }
  pen.block(:trim, 0.0, 2.0 * camera.reach(), 484.0, 490.0)
  for (_, x) in repeats(camera, 96.0) {
    pen.arch(:doorway, Point(x, terrace_y), 62.0, 124.0)
    draw_lamp(pen, Point(x, 518.0))
  }

  for (_, x) in repeats(camera, 480.0) {
    if x.abs() > 480.0 { draw_tower(pen, x, 370.0) }
  }
}

fn draw_wing(pen: Pen, side: F64) {
  pen.block(:wall, side * 320.0, 220.0, 330.0, terrace_y)
  pen.block(:trim, side * 320.0, 220.0, 330.0, 340.0)
  for x in [256.0, 316.0, 376.0] {
    pen.arch(:window, Point(side * x, 412.0), 22.0, 46.0)
    pen.arch(:window, Point(side * x, 486.0), 22.0, 46.0)
    pen.arch(:doorway, Point(side * x, terrace_y), 46.0, 124.0)
    draw_lamp(pen, Point(side * x, 518.0))
  }

  draw_tower(pen, side * 440.0, 240.0)
}

fn draw_tower(pen: Pen, x: F64, top: F64) {
  pen.block(:pale_wall, x, 64.0, top, terrace_y)
  pen.onion_dome(:trim, Point(x, top), 76.0, 84.0)
  pen.block(:shaded_wall, x, 76.0, top - 2.0, top + 8.0)
  pen.arch(:window, Point(x, top + 64.0), 20.0, 42.0)
  for band in [top + 82.0, 470.0, 600.0] { pen.block(:shaded_wall, x, 64.0, band, band + 10.0) }
}

fn draw_hall(pen: Pen) {
  pen.block(:wall, 0.0, 170.0, 238.0, 270.0)
  pen.block(:pale_wall, 0.0, 440.0, 270.0, terrace_y)
  pen.block(:trim, 0.0, 456.0, 270.0, 281.0)
  for i in -7..=7 {
    pen.triangle(:shaded_wall, Point(F64(i) * 29.0, 281.0), 29.0, -16.0)
  }

  pen.arch(:wall, Point(0.0, terrace_y), 220.0, 320.0)
  pen.arch(:doorway, Point(0.0, terrace_y), 170.0, 285.0)
  draw_lamp(pen, Point(0.0, 356.0), size: 2.6)
  for side in both_sides {
    for y in [400.0, 500.0] { pen.arch(:window, Point(side * 165.0, y), 34.0, 66.0) }
  }
}

fn draw_lamp(pen: Pen, hook: Point, size: F64 = 1.0) {
  pen.placed(hook, 0.0, size, () => {
    flame = Point(0.0, 32.0)
    pen.glow(flame, 40.0)
    pen.line(:dark_gold, 1.5, [Point(0.0, 0.0), flame])
    pen.triangle(:yellow, flame, 16.0, 11.0)
    pen.triangle(:gold, flame, 16.0, -13.0)
  })
}

fn draw_floor(pen: Pen, camera: Camera) {
  pen.block(:floor, 0.0, 2.0 * camera.reach(), floor_y - 1.0, camera.bottom() + 1.0)
  rows = ((camera.bottom() - floor_y) / 44.0).to_int_clamped(0, 60)
  for row in 0..=rows {
    for (_, x) in repeats(camera, 130.0) {
      middle = Point(x, floor_y + 22.0 + 44.0 * F64(row))
      across = [middle.moved(-65.0, 0.0), middle.moved(65.0, 0.0)]
      pen.polygon(:tile, [across[0], middle.moved(0.0, -22.0), across[1], middle.moved(0.0, 22.0)])
    }
  }
}

fn draw_stairs(pen: Pen, camera: Camera) {
  pen.block(:wall, 0.0, 2.0 * camera.reach(), terrace_y, floor_y)
  pen.block(:trim, 0.0, 2.0 * camera.reach(), terrace_y, terrace_y + 8.0)
  for step in 0..6 {
    top = terrace_y + 10.0 * F64(step)
    width = 260.0 + 46.0 * F64(step)
    pen.block(if step % 2 == 0 { :cloud } else { :mountain }, 0.0, width, top, floor_y)
  }
}
