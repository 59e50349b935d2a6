import browser
import math { pi }
import ../rules/court { Courtier, first_head_part }
import ../rules/guests { Honor }
import ../stage/body {
  courtier_height, courtier_width, crown_height, hat_height, hat_radius, leg_length, robe_width,
  stacked_eye_height, standing_eye_height,
}
import ../stage/crowd { Figure }
import ../stage/geometry { Point, both_sides, origin, scatter }
import ./backdrops
import ./garlands
import ./paint { Paint }
import ./pen { Pen }

// The head is the top of the triangle, and has this share of its height and its width.
const head_share = 0.58
const neck = Point(0.0, -(1.0 - head_share) * courtier_height)

// The point between the eyes, from the hem's middle.
const standing_bridge = Point(0.0, -standing_eye_height)

pub fn draw(pen: Pen, figure: Figure, honor: Honor) {
  pen.placed(figure.foot, 0.0, figure.size, () => match figure.stance.place {
    :standing(_) => draw_standing(pen, figure, honor)
    :stacked(part) => draw_stacked(pen, figure, honor, is_in_head: part >= first_head_part)
  })
}

// This goes behind the whole crowd, so that it tints nobody else.
pub fn draw_halo(pen: Pen, figure: Figure) {
  middle = figure.face().toward(figure.foot, 0.2)
  for radius in [38.0, 50.0] {
    pen.faded(0.25, () => pen.disc(:radiance, middle, radius * figure.size))
  }
}

// The keyboard's marker is a ring that just fits between one face in the giant and the next.
pub fn draw_marker(pen: Pen, figure: Figure) {
  pen.placed(figure.face(), 0.0, figure.size, () => {
    pen.arc(:ink, 7.0, origin, 19.5)
    pen.arc(:yellow, 4.5, origin, 19.5)
  })
}

// Fills a square canvas.
pub fn draw_portrait(context: CanvasRenderingContext2D, courtier: Courtier) {
  (pen, side) = (Pen(context, 0.0), F64(context.canvas.width))
  pen.placed(Point(side / 2.0, side / 2.0), 0.0, side / 66.0, () => backdrops.draw(pen, courtier))
  pen.placed(Point(side / 2.0, side), 0.0, side / 66.0, () => {
    draw_body(pen, courtier, :garland, kick: 0.0, head: upright)
    draw_head(pen, courtier)
    draw_stare(pen, standing_bridge)
  })
}

// A robe's own color, and that of its lining.
fn robe(courtier: Courtier) -> (Paint, Paint) {
  if scatter(courtier, 5) < 0.5 { (:coral, :dark_coral) } else { (:turquoise, :dark_turquoise) }
}

// How a bow turns the head about the hem's middle, and how far it then moves it.
data Nod { angle: F64, shift: Point }

const upright = Nod { angle: 0.0, shift: origin }

// The head tips over at the neck, which goes forward and down.
fn nod(bow: F64, facing: F64) -> Nod {
  angle = 0.85 * facing * bow
  turned = neck.turned(angle)
  Nod { angle, shift: neck.moved(5.0 * facing * bow - turned.x, 4.0 * bow - turned.y) }
}

fn draw_standing(pen: Pen, figure: Figure, honor: Honor) {
  pen.faded(0.16, () => pen.oval(:ink, origin, 24.0 - 0.25 * figure.hop, 3.5))
  inward = -figure.foot.x.sign()
  tilt = inward * figure.hop / 220.0
  head = nod(figure.bow, inward)
  pen.placed(Point(0.0, -leg_length - figure.hop), tilt, 1.0, () => {
    draw_body(pen, figure.stance.courtier, honor, kick: figure.hop / 5.0, head: head)
    pen.placed(head.shift, head.angle, 1.0, () => {
      draw_head(pen, figure.stance.courtier)
      if figure.stance.is_watching {
        draw_stare(pen, standing_bridge)
      } else {
        draw_profile(pen, inward)
      }
    })
  })
}

fn draw_body(pen: Pen, courtier: Courtier, honor: Honor, kick: F64, head: Nod) {
  (cloth, lining) = if honor == :glow { (Paint.radiance, Paint.yellow) } else { robe(courtier) }
  for side in both_sides {
    pen.line(:ink, 2.5, [Point(side * 7.0, -1.0), Point(side * (7.0 + kick), leg_length - 1.0)])
  }

  // The robe runs up behind the head, and bends to follow it.
  (hem, collar) = (robe_width / 2.0, head_share * robe_width / 2.0)
  top = [neck.moved(-collar, 0.0), Point(0.0, -courtier_height), neck.moved(collar, 0.0)]
  bent = top.map(it => it.turned(head.angle).moved(head.shift.x, head.shift.y))
  pen.polygon(cloth, bent + [Point(hem, 0.0), Point(-hem, 0.0)])
  pen.triangle(lining, origin, 0.34 * robe_width, 0.44 * courtier_height)
  if honor == :garland { garlands.draw(pen, Point(0.0, -8.0), 17.0, 8.0) }
}

fn draw_head(pen: Pen, courtier: Courtier) {
  pen.triangle(:gold, neck, head_share * robe_width, head_share * courtier_height)
  (cloth, lining) = robe(courtier)
  crown = Point(0.0, -crown_height)
  match courtier % 3 {
    0 => pen.onion_dome(lining, crown, 21.0, hat_height)
    1 => pen.block(:ink, 0.0, 11.0, crown.y - 13.0, crown.y)
    else => pen.half_disc(cloth, crown, hat_radius)
  }
}

// `facing` is 1 for a courtier who faces right, and -1 for one who faces left.
fn draw_profile(pen: Pen, facing: F64) {
  pen.polygon(:gold, [Point(0.0, -38.0), Point(facing * 19.0, -35.0), Point(0.0, -25.0)])
  pen.disc(:ink, Point(facing * 3.0, -35.0), 1.9)
  pen.arc(:ink, 1.5, Point(facing * 6.0, -30.0), 4.0, from: 0.15 * pi, to: 0.85 * pi)
}

fn draw_stare(pen: Pen, bridge: Point) {
  for side in both_sides { pen.disc(:ink, bridge.moved(side * 7.5, 0.0), 8.8) }
  for side in both_sides {
    pen.disc(:rice, bridge.moved(side * 7.5, 0.0), 7.2)
    pen.disc(:ink, bridge.moved(side * 7.0, 0.0), 2.9)
  }
}

// In the giant they pull their hoods up, and those in its head turn their backs.
fn draw_stacked(pen: Pen, figure: Figure, honor: Honor, is_in_head: Bool) {
  (cloth, lining) = if is_in_head {
    (Paint.yellow, Paint.gold)
  } else if honor == :glow {
    (Paint.radiance, Paint.radiance)
  } else {
    robe(figure.stance.courtier)
  }

  height = if figure.is_upside_down { -courtier_height } else { courtier_height }
  pen.triangle(if figure.is_upside_down { lining } else { cloth }, origin, courtier_width, height)

  // A garland goes over the hood, since below the eyes it would seem to be the next row's.
  // The robe under it is shaded, or a stranger would be lost among so many flowers.
  if honor == :garland {
    if not is_in_head {
      pen.faded(0.5, () => pen.triangle(:ink, origin, courtier_width, height))
    }

    garlands.draw(pen, Point(0.0, -0.62 * height), 12.0, -0.08 * height, flowers_each_side: 2)
  }

  if is_in_head { return }

  bridge = Point(0.0, -stacked_eye_height * height.sign())
  if figure.stance.is_watching { return draw_stare(pen, bridge) }
  from = if figure.is_upside_down { pi } else { 0.0 }
  for side in both_sides {
    pen.arc(:ink, 1.6, bridge.moved(side * 7.0, 0.0), 4.0, from: from, to: from + pi)
  }
}
