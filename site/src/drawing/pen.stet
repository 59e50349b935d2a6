// The few flat shapes that everything on the stage is made of.
import browser
import math { pi, tau }
import ../stage/geometry { Point }
import ./paint { Paint }

pub data Pen { context: CanvasRenderingContext2D, dusk: F64, colors: List<Text> }

pub fn Pen.new(context: CanvasRenderingContext2D, dusk: F64) -> Pen {
  Pen { context, dusk, colors: Paint.all.map(paint => paint.at(dusk)) }
}

pub fn Pen.fill(self, paint: Paint) {
  @context.fill_style = @colors[Int(paint)]
  @context.fill()
}

pub fn Pen.stroke(self, paint: Paint, width: F64) {
  @context.stroke_style = @colors[Int(paint)]
  @context.line_width = width
  @context.line_cap = :round
  @context.line_join = :round
  @context.stroke()
}

fn Pen.trace(self, points: [Point]) {
  @context.begin_path()
  for point in points { @context.line_to(point.x, point.y) }
}

pub fn Pen.polygon(self, paint: Paint, corners: [Point]) {
  @trace(corners)
  @fill(paint)
}

pub fn Pen.line(self, paint: Paint, width: F64, points: [Point]) {
  @trace(points)
  @stroke(paint, width)
}

pub fn Pen.arc(
  self,
  paint: Paint,
  width: F64,
  center: Point,
  radius: F64,
  from: F64 = 0.0,
  to: F64 = tau,
) {
  @context.begin_path()
  @context.arc(center.x, center.y, radius, from, to)
  @stroke(paint, width)
}

// A rectangle that's centered on `x`.
pub fn Pen.block(self, paint: Paint, x: F64, width: F64, top: F64, bottom: F64) {
  @context.fill_style = @colors[Int(paint)]
  @context.fill_rect(x - width / 2.0, top, width, bottom - top)
}

pub fn Pen.oval(self, paint: Paint, center: Point, half_width: F64, half_height: F64) {
  @context.begin_path()
  @context.ellipse(center.x, center.y, half_width, half_height, 0, 0, tau)
  @fill(paint)
}

pub fn Pen.disc(self, paint: Paint, center: Point, radius: F64) {
  @oval(paint, center, radius, radius)
}

// The top half of a disc.
pub fn Pen.half_disc(self, paint: Paint, foot: Point, radius: F64) {
  @context.begin_path()
  @context.arc(foot.x, foot.y, radius, pi, tau)
  @fill(paint)
}

// Here and below, `foot` is the middle of the shape's bottom edge.
pub fn Pen.triangle(self, paint: Paint, foot: Point, width: F64, height: F64) {
  half = width / 2.0
  @polygon(paint, [foot.moved(-half, 0.0), foot.moved(0.0, -height), foot.moved(half, 0.0)])
}

pub fn Pen.arch(self, paint: Paint, foot: Point, width: F64, height: F64) {
  (left, right, top) = (foot.x - width / 2.0, foot.x + width / 2.0, foot.y - height)
  @trace([Point(left, foot.y), Point(left, top + 0.7 * width)])
  @context.quadratic_curve_to(left, top + 0.25 * width, foot.x, top)
  @context.quadratic_curve_to(right, top + 0.25 * width, right, top + 0.7 * width)
  @context.line_to(right, foot.y)
  @fill(paint)
}

pub fn Pen.onion_dome(self, paint: Paint, foot: Point, width: F64, height: F64) {
  Point { x, y } = foot
  (belly, neck) = (y - 0.55 * height, y - 0.68 * height)
  @trace([foot.moved(-0.4 * width, 0.0)])
  @context.bezier_curve_to(x - 0.75 * width, belly, x - 0.12 * width, neck, x, y - height)
  @context.bezier_curve_to(x + 0.12 * width, neck, x + 0.75 * width, belly, x + 0.4 * width, y)
  @fill(paint)
}

// Draws with `origin` as the point (0, 0).
pub fn Pen.placed(self, origin: Point, angle: F64, scale: F64, draw: fn()) {
  @context.save()
  @context.translate(origin.x, origin.y)
  @context.rotate(angle)
  @context.scale(scale, scale)
  draw()
  @context.restore()
}

pub fn Pen.faded(self, opacity: F64, draw: fn()) {
  if opacity <= 0.0 { return }
  @context.save()
  @context.global_alpha = @context.global_alpha * opacity
  draw()
  @context.restore()
}

// Rings of lamplight, which show only as it gets dark.
pub fn Pen.glow(self, center: Point, radius: F64) {
  @faded(0.11 * @dusk, () => {
    @disc(:yellow, center, radius)
    @disc(:yellow, center, 0.6 * radius)
  })
}
