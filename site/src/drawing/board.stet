import math { pi, tau }
import ../rules/flight { Pull, hardest_pull }
import ../stage/geometry { Point, both_sides }
import ../stage/sheet { Sheet }
import ./pen { Pen }

pub fn draw_cords(pen: Pen, sheet: Sheet) {
  for side in both_sides {
    draw_cord(pen, Point(side * 440.0, 327.0), sheet.point(4.0 + 4.0 * side, 8.0))
    draw_cord(pen, Point(side * 440.0, 475.0), sheet.point(4.0 + 4.0 * side, 0.0))
  }
}

pub fn draw(pen: Pen, sheet: Sheet) {
  rim = outline(sheet)
  pen.line(:dark_gold, 16.0, rim.map(point => point.moved(0.0, 7.0)))
  pen.line(:yellow, 16.0, rim)
  pen.polygon(:turquoise, rim)
  for rank in 0..8 {
    for file in (rank % 2)..8 by 2 { draw_dark_square(pen, sheet, F64(file), F64(rank)) }
  }
}

fn outline(sheet: Sheet) -> List<Point> {
  front = List.filled_by(17, i => sheet.point(F64(i) / 2.0, 0.0))
  back = List.filled_by(17, i => sheet.point(8.0 - F64(i) / 2.0, 8.0))
  front + back + [sheet.point(0.0, 0.0)]
}

fn draw_dark_square(pen: Pen, sheet: Sheet, file: F64, rank: F64) {
  corners = [(0.0, 0.0), (1.0, 0.0), (1.0, 1.0), (0.0, 1.0)]
  pen.polygon(:dark_turquoise, corners.map(it => sheet.point(file + it.0, rank + it.1)))
}

// A cord gets thinner as it's stretched.
fn draw_cord(pen: Pen, peg: Point, corner: Point) {
  length = (corner.x - peg.x).hypot(corner.y - peg.y)
  pen.line(:ink, 1400.0 / (length + 100.0), [peg, corner])
  pen.disc(:ink, peg, 11.0)
  pen.disc(:yellow, peg, 5.0)
}

// The ring is both the handle and the gauge. It fills with yellow as the pull gets harder.
pub fn draw_ring(pen: Pen, center: Point, pull: Pull) {
  pen.line(:ink, 6.0, [center.moved(0.0, -48.0), center.moved(0.0, -24.0)])
  pen.arc(:ink, 14.0, center, 22.0)
  pen.arc(:turquoise, 7.0, center, 22.0)
  if pull == 0 { return }

  sweep = pi * F64(pull) / F64(hardest_pull)
  pen.arc(:yellow, 7.0, center, 22.0, from: -pi / 2.0 - sweep, to: -pi / 2.0 + sweep)
}

// Arrows that run down from the ring, to show what to do with it.
pub fn draw_hint(pen: Pen, ring: Point, seconds: F64) {
  for i in 0..3 {
    progress = (seconds * 0.6 + F64(i) / 3.0).floor_mod(1.0)
    tip = ring.moved(0.0, 48.0 + 84.0 * progress)
    pen.faded((pi * progress).sin(), () => pen.line(:ink, 7.0, [
      tip.moved(-17.0, -15.0),
      tip,
      tip.moved(17.0, -15.0),
    ]))
  }
}
