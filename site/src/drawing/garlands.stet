// The flowers that friends wear.
import ../stage/geometry { Point }
import ./pen { Pen }

// Hangs from two points `half_width` to each side of `middle`, and `sag` higher than it.
pub fn draw(pen: Pen, middle: Point, half_width: F64, sag: F64, flowers_each_side: Int = 3) {
  radius = 0.6 * half_width / F64(flowers_each_side)
  flowers = List.filled_by(2 * flowers_each_side + 1, i => {
    along = F64(i) / F64(flowers_each_side) - 1.0
    middle.moved(along * half_width, -sag * along * along)
  })

  for flower in flowers { pen.disc(:ink, flower, 1.25 * radius) }
  for i, flower in flowers {
    pen.disc(if i % 2 == 0 { :yellow } else { :petal }, flower, radius)
  }
}
