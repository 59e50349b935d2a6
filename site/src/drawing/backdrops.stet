// What hangs behind each portrait. Eight colors and eight patterns give everyone their own.
import math { pi }
import ../rules/court { Courtier }
import ../stage/geometry { Point, both_sides, origin }
import ./paint { Paint }
import ./pen { Pen }

type Pattern = arch | stripes | rays | checks | dots | rings | waves | lattice

const grounds: List<Paint> = [:petal, :cloud, :yellow, :lilac, :wall, :leaf, :husk, :cornflower]

// The pattern changes from each courtier to the next too, so that neighbors in the book differ
// more.
fn backdrop(courtier: Courtier) -> (Paint, Pattern) {
  (grounds[courtier % 8], Pattern.all[(courtier + courtier / 8) % 8])
}

pub proof fn no_two_share_a_backdrop(one: Courtier, other: Courtier) {
  require one != other
  claim backdrop(one) != backdrop(other)
}

// Fills the square that runs from -33 to 33 each way.
pub fn draw(pen: Pen, courtier: Courtier) {
  (ground, pattern) = backdrop(courtier)
  pen.block(ground, 0.0, 66.0, -33.0, 33.0)
  match pattern {
    :arch => pen.arch(:rice, Point(0.0, 33.0), 46.0, 65.0)
    :stripes => for x in -22..=22 by 22 { pen.block(:rice, F64(x), 9.0, -33.0, 33.0) }
    :rays => for i in 0..10 {
      pen.placed(origin, F64(i) * pi / 5.0, 1.0, () => {
        pen.triangle(:rice, Point(0.0, 50.0), 14.0, 50.0)
      })
    }
    :checks => stagger(at => pen.block(:rice, at.x + 5.5, 11.0, at.y, at.y + 11.0))
    :dots => stagger(at => pen.disc(:rice, at, 3.5))
    :rings => for radius in [19.0, 29.0, 39.0] { pen.arc(:rice, 4.0, origin, radius) }
    :waves => for y in -26..=26 by 13 {
      zigzag = List.filled_by(9, i => Point(8.25 * F64(i - 4), F64(y + 5 * (i % 2) - 2)))
      pen.line(:rice, 3.5, zigzag)
    }
    :lattice => for x in -66..=66 by 22 {
      for lean in both_sides {
        pen.line(:rice, 2.5, [
          Point(F64(x) - 33.0 * lean, -33.0),
          Point(F64(x) + 33.0 * lean, 33.0),
        ])
      }
    }
  }
}

// Visits every other point of a grid, as a chessboard's dark squares do.
fn stagger(draw_at: fn(Point)) {
  for row in 0..=6 {
    for column in (row % 2)..=6 by 2 { draw_at(Point(11.0 * F64(column - 3), 11.0 * F64(row - 3))) }
  }
}
