// Where things should be on the canvas, and what's painted there. The numbers are written out
// afresh, so as not to share the program's slips.
import math { tau }
import test_tabs { BoundingBox, BrowserTab, TestColor, css }
import ../rules/world { fitted }
import ../stage/crowd { Figure, figures }
import ../stage/geometry { Point }

pub const marigold = TestColor { r: 0xff, g: 0xd2, b: 0x3f, a: 255 }
const petal = TestColor { r: 0xff, g: 0xb3, b: 0xc7, a: 255 }

pub fn canvas() -> Text { css("main > canvas") }

// Where the stage is on the canvas.
pub data Frame { scale: F64, origin: Point, depth: F64 }

// The stage has to show at least as far as `reach` on each side, and `height` from top to bottom.
// `sky` is the share of the spare height that's above it, which is more by day than in a look.
pub fn frame_of(tab: BrowserTab, reach: F64 = 480.0, height: F64 = 860.0, sky: F64 = 0.2) -> Frame {
  box = tab.bounding_box(canvas())
  scale = min(box.width / (2.0 * reach), box.height / height)
  spare = box.height / scale - 860.0
  Frame { scale, origin: Point(box.width / 2.0, sky * spare * scale), depth: (1.0 - sky) * spare }
}

pub fn frame_by_day(tab: BrowserTab) -> Frame { frame_of(tab, sky: 0.85) }

pub fn Frame.pixel(self, point: Point) -> Point {
  @origin.moved(@scale * point.x, @scale * point.y)
}

pub fn Frame.reach(self) -> F64 { @origin.x / @scale }

pub fn Frame.box(self, middle: Point, width: F64, height: F64) -> BoundingBox {
  Point { x, y } = @pixel(middle.moved(-width / 2.0, -height / 2.0))
  BoundingBox { x, y, width: @scale * width, height: @scale * height }
}

pub fn court_at(square: Int, reach: F64, depth: F64 = 0.0) -> List<Figure> {
  figures(fitted(square - 1, reach, depth: depth))
}

pub fn by_day(courtier: Int, reach: F64 = 480.0) -> Figure {
  court_at(1, reach).filter(it => it.stance.courtier == courtier)[0]
}

// Those who are watching in the look from this square, from left to right.
pub fn watchers(tab: BrowserTab, square: Int) -> List<Figure> {
  frame = frame_of(tab)
  court = court_at(square, frame.reach(), depth: frame.depth)
  court.filter(it => it.stance.is_watching).sorted_by(it => it.foot.x)
}

// The point between a courtier's eyes.
pub fn bridge(figure: Figure) -> Point {
  if figure.stance.place is :standing(_) { return figure.foot.moved(0.0, -36.0 * figure.size) }
  figure.foot.moved(0.0, figure.size * (if figure.is_upside_down { 15.0 } else { -15.0 }))
}

// These two give the pixel at the middle of a face.
pub fn face_in_look(tab: BrowserTab, figure: Figure) -> Point {
  frame_of(tab).pixel(bridge(figure))
}

pub fn face_by_day(tab: BrowserTab, courtier: Int) -> Point {
  frame = frame_by_day(tab)
  frame.pixel(bridge(by_day(courtier, reach: frame.reach())))
}

// Points on a courtier's two slanting sides, where the least movement changes a pixel.
fn outline(figure: Figure) -> List<Point> {
  (across, down) = if figure.stance.place is :standing(_) {
    (20.6, -17.0)
  } else {
    (15.0, if figure.is_upside_down { 25.0 } else { -25.0 })
  }

  [figure.foot.moved(-across, down), figure.foot.moved(across, down)]
}

// The board's cords swing behind the far ends of the roofs, so only one side counts there.
pub fn outlines(court: [Figure]) -> List<Point> {
  court.flat_map(outline).filter(it => it.y > 330.0 or it.x.abs() < 385.0)
}

pub fn colors(tab: BrowserTab, frame: Frame, points: [Point]) -> List<TestColor> {
  var found = List<TestColor>()
  for point in points {
    found.push(tab.color_at(canvas(), frame.pixel(point).x, frame.pixel(point).y))
  }

  found
}

// Whether there's an unbroken ring of white around each pupil.
pub fn has_clear_eyes(tab: BrowserTab, figure: Figure) -> Bool {
  angles = List.filled_by(16, i => tau * F64(i) / 16.0)
  whites = [-7.3, 7.3].flat_map(
    side => angles.map(it => bridge(figure).moved(side + 5.0 * it.cos(), 5.0 * it.sin()))
  )
  colors(tab, frame_of(tab), whites).all(it => it.b > 200)
}

pub fn has_garland(tab: BrowserTab, figure: Figure) -> Bool {
  flowers: List<(F64, F64)> = if figure.stance.place is :standing(_) {
    [(-17.0, -23.0), (-11.3, -18.6), (-5.7, -15.9), (0.0, -15.0), (11.3, -18.6), (17.0, -23.0)]
  } else {
    down = if figure.is_upside_down { 30.5 } else { -30.5 }
    [-6.0, 0.0, 6.0].map(right => (right, down))
  }

  seen = colors(tab, frame_of(tab), flowers.map(it => figure.foot.moved(it.0, it.1)))
  seen.has(petal) and seen.has(marigold)
}

pub fn garlanded(tab: BrowserTab, square: Int) -> List<Int> {
  var found = List<Int>()
  for figure in court_at(square, 480.0) {
    if has_garland(tab, figure) { found.push(figure.stance.courtier) }
  }

  found.sorted()
}

pub fn giant_has_garland(tab: BrowserTab) -> Bool {
  colors(tab, frame_of(tab), [Point(0.0, 356.0)]) == [petal]
}
