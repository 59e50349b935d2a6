import browser
import ../stage/heaps { Grain, Heap, Helping }
import ./paint { Paint }
import ./pen { Pen }

// `size` is half of a grain's length.
pub fn draw_helping(pen: Pen, helping: Helping, size: F64) {
  if helping.heap.radius > 0.0 { draw_heap(pen, helping.heap) }
  for ball in helping.balls {
    pen.disc(:shaded_rice, ball.center, ball.radius)
    pen.disc(:rice, ball.center.moved(-0.1 * ball.radius, -0.1 * ball.radius), 0.86 * ball.radius)
  }

  draw_grains(pen, helping.grains, size, :husk)
  pen.stroke(:rice, 0.62 * size)
}

// Each grain is a short line with round ends, so that thousands can be drawn in one stroke.
pub fn draw_grains(pen: Pen, grains: [Grain], size: F64, paint: Paint) {
  pen.context.begin_path()
  for grain in grains {
    (right, down) = (0.6 * size * grain.angle.cos(), 0.6 * size * grain.angle.sin())
    pen.context.move_to(grain.center.x - right, grain.center.y - down)
    pen.context.line_to(grain.center.x + right, grain.center.y + down)
  }

  pen.stroke(paint, 0.85 * size)
}

fn draw_heap(pen: Pen, heap: Heap) {
  context = pen.context
  pen.placed(heap.foot, 0.0, heap.radius, () => {
    context.begin_path()
    context.move_to(-1.05, 0)
    context.bezier_curve_to(-0.6, -0.3, -0.3, -1, 0, -1)
    context.bezier_curve_to(0.3, -1, 0.6, -0.3, 1.05, 0)
    context.bezier_curve_to(0.9, 0.25, -0.9, 0.25, -1.05, 0)
    pen.fill(:rice)

    context.begin_path()
    context.move_to(0, -1)
    context.bezier_curve_to(0.3, -1, 0.6, -0.3, 1.05, 0)
    context.quadratic_curve_to(0.9, 0.15, 0.4, 0.17)
    context.quadratic_curve_to(0.35, -0.6, 0, -1)
    pen.fill(:shaded_rice)
  })
}
