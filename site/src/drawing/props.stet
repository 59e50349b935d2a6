// Draws the pieces of the palace that the courtiers borrow.
import math { pi, tau }
import ../rules/court { Round }
import ../rules/world { Room }
import ../stage/borrowings { Borrowing, banner_length }
import ../stage/crowd { giant_size, on_giant }
import ../stage/geometry { Point, both_sides, mix, origin, ramp }
import ../stage/scenery { floor_y }
import ./garlands
import ./pen { Pen }

pub fn draw(pen: Pen, borrowing: Borrowing, is_awake: Bool) {
  pen.placed(borrowing.at, borrowing.angle, borrowing.size, () => match borrowing.prop {
    :dome => draw_dome(pen)
    :gong if is_awake => draw_eye(pen, inward: -borrowing.at.x.sign())
    :gong => draw_gong(pen, is_eyelid: borrowing.is_on_giant)
    :banner => draw_banner(pen)
    :basin => draw_basin(pen, is_playing: borrowing.is_home)
    :flagpole => draw_flagpole(pen, has_flag: not borrowing.is_on_giant)
    :beads => draw_beads(pen)
  })
}

fn draw_dome(pen: Pen) {
  pen.onion_dome(:gold, origin, 196.0, 156.0)
  pen.onion_dome(:yellow, origin, 136.0, 156.0)
  pen.onion_dome(:coral, origin, 52.0, 156.0)
  pen.disc(:coral, Point(0.0, -158.0), 8.0)
  pen.line(:dark_turquoise, 14.0, [Point(-80.0, -4.0), Point(80.0, -4.0)])
}

fn draw_gong(pen: Pen, is_eyelid: Bool) {
  pen.disc(:dark_gold, origin, 45.0)
  pen.disc(:gold, origin, 39.0)
  if is_eyelid {
    pen.arc(:ink, 6.0, Point(0.0, -8.0), 27.0, from: 0.15 * pi, to: 0.85 * pi)
  } else {
    pen.arc(:yellow, 3.0, origin, 27.0)
    pen.disc(:yellow, origin, 14.0)
  }
}

fn draw_eye(pen: Pen, inward: F64) {
  pen.disc(:ink, origin, 49.0)
  pen.disc(:rice, origin, 43.0)
  pen.disc(:ink, Point(4.0 * inward, 0.0), 18.0)
  pen.disc(:rice, Point(4.0 * inward + 6.0, -7.0), 4.5)
}

fn draw_banner(pen: Pen) {
  pen.block(:dark_turquoise, 0.0, 26.0, 0.0, 190.0)
  for i in 0..7 {
    pen.triangle(:turquoise, Point(0.0, 26.0 * F64(i)), 26.0, -26.0)
  }

  pen.disc(:gold, Point(0.0, banner_length), 19.0)
}

fn draw_basin(pen: Pen, is_playing: Bool) {
  if is_playing {
    for side in both_sides {
      pen.arc(:cloud, 5.0, Point(side * 21.0, -68.0), 21.0, from: pi)
    }
  }

  pen.block(:dark_turquoise, 0.0, 48.0, -14.0, 0.0)
  pen.placed(Point(0.0, -64.0), pi, 1.0, () => pen.half_disc(:turquoise, origin, 58.0))
  for i in -2..=2 {
    pen.triangle(:dark_turquoise, Point(21.0 * F64(i), -62.0), 21.0, -19.0)
  }

  pen.line(:yellow, 7.0, [Point(-58.0, -64.0), Point(58.0, -64.0)])
}

fn draw_flagpole(pen: Pen, has_flag: Bool) {
  tip = Point(0.0, -150.0)
  if has_flag {
    pen.polygon(:yellow, [tip, tip.moved(52.0, 15.0), tip.moved(0.0, 30.0)])
  }

  pen.line(:dark_coral, 7.0, [origin, tip])
  pen.line(:coral, 3.0, [origin, tip])
}

// They hang on the hall at first, and end up as the giant's smile.
fn draw_beads(pen: Pen) {
  for i in -5..=5 {
    pen.disc(:dark_coral, Point(9.0 * F64(i), 20.0 - 0.7 * F64(i * i)), 6.0)
  }
}

// In the last rounds, they unroll a carpet toward you and line it with candles.
pub fn draw_carpet(pen: Pen, round: Round, room: Room) {
  length = 170.0 * ramp(F64(round), 21.0, 32.0)
  if length == 0.0 { return }

  ends = [carpet_edge(room, -1.0, length), carpet_edge(room, 1.0, length)]
  pen.polygon(:dark_coral, [
    carpet_edge(room, -1.0, 0.0),
    ends[0],
    ends[1],
    carpet_edge(room, 1.0, 0.0),
  ])
  for side in both_sides {
    pen.line(:dark_gold, 3.0, [
      carpet_edge(room, 0.8 * side, 0.0),
      carpet_edge(room, 0.8 * side, length),
    ])
    for distance in [14.0, 40.0, 70.0, 104.0, 144.0].filter(it => it <= length) {
      pen.placed(
        carpet_edge(room, 1.35 * side, distance),
        0.0,
        giant_size(room) * (1.0 + distance / 200.0),
        () => draw_candle(pen),
      )
    }
  }

  pen.line(:coral, 16.0, ends)
}

// It runs from the giant's feet to the front of the floor, however deep that is.
fn carpet_edge(room: Room, side: F64, distance: F64) -> Point {
  start = on_giant(Point(side * (70.0 + 0.8 * distance), floor_y), room)
  Point(start.x, mix(start.y, 870.0 + room.depth, distance / 170.0))
}

fn draw_candle(pen: Pen) {
  pen.glow(Point(0.0, -12.0), 26.0)
  pen.block(:dark_turquoise, 0.0, 14.0, -5.0, 0.0)
  pen.onion_dome(:yellow, Point(0.0, -6.0), 9.0, 14.0)
}

// The flowers that it wears once it knows you. They're wound round the turban, since on its chest
// they would hide the watchers.
pub fn draw_giants_garland(pen: Pen, room: Room) {
  pen.placed(
    on_giant(Point(0.0, 356.0), room),
    -0.06,
    giant_size(room),
    () => garlands.draw(pen, origin, 94.0, 14.0, flowers_each_side: 5),
  )
}

// The grain that the giant holds out to you in its chopsticks.
pub fn draw_gift(pen: Pen, seconds: F64) {
  grain = Point(341.0, 346.0)
  pen.glow(grain, 90.0)
  for ray in 0..12 {
    pen.placed(
      grain,
      tau * F64(ray) / 12.0 + 0.2 * seconds,
      1.0,
      () => pen.triangle(:yellow, Point(0.0, -36.0), 7.0, 20.0),
    )
  }

  pen.placed(grain, 0.15, 1.0, () => pen.oval(:rice, origin, 8.0, 19.0))
}
