// Which courtier the player means.
import widgets/list_keys
import ../rules/book { Book }
import ../rules/court { Courtier }
import ./body {
  courtier_height, courtier_width, crown_height, face_radius, hat_height, hat_radius, leg_length,
  robe_share,
}
import ./crowd { Figure }
import ./drift { Drift }
import ./geometry { Point }

// A press may miss a face by this many of the screen's pixels.
const near_miss = 24.0

// The watcher who shows at `point`, or else the one whose face is nearest, if that's near enough.
// The crowd runs from back to front, and `scale` is how many pixels make one of the stage's units.
pub fn pressed(crowd: [Figure], point: Point, scale: F64) -> Courtier? {
  if crowd.last_where(it => covers(it, point)) is some(front) and front.stance.is_watching {
    return front.stance.courtier
  }

  nearest_face(crowd.filter(it => it.stance.is_watching), point, scale)
}

// The same by day, among the friends whose faces are clear of the drift.
pub fn pressed_friend(
  crowd: [Figure],
  book: Book,
  drift: Drift,
  point: Point,
  scale: F64,
) -> Courtier? {
  claim if result is some(picked) {
    book.has(picked)
      and crowd.any(it => it.stance.courtier == picked and not drift.hides(it.face()))
  }

  if not drift.hides(point)
      and crowd.last_where(it => covers(it, point)) is some(front)
      and can_be_greeted(front, book, drift) {
    return front.stance.courtier
  }

  nearest_face(crowd.filter(it => can_be_greeted(it, book, drift)), point, scale)
}

fn can_be_greeted(figure: Figure, book: Book, drift: Drift) -> Bool {
  book.has(figure.stance.courtier) and not drift.hides(figure.face())
}

fn nearest_face(choices: [Figure], point: Point, scale: F64) -> Courtier? {
  nearest = try choices.min_by(it => gap(it, point))
  if gap(nearest, point) * scale <= near_miss { nearest.stance.courtier } else { none }
}

// The watcher who's the next stranger to the left or right of `from`, going round at each end.
pub fn next_stranger(
  crowd: [Figure],
  book: Book,
  from: Courtier?,
  move: list_keys.Move,
) -> Courtier? {
  row = crowd
    .filter(it => it.stance.is_watching)
    .sorted_by(it => (it.foot.x, it.face().y))
    .map(it => it.stance.courtier)
  current = row.find_where(it => it == from)
  row[try list_keys.item_after(move, current, row.size, :wrap, i => not book.has(row[i]))]
}

fn gap(figure: Figure, point: Point) -> F64 {
  figure.face().distance_to(point) - face_radius * figure.size
}

fn covers(figure: Figure, point: Point) -> Bool {
  across = (point.x - figure.foot.x).abs() / figure.size
  up = (figure.foot.y - point.y) / (if figure.is_upside_down { -figure.size } else { figure.size })
  if figure.stance.place is :stacked(_) { return is_in_robe(across, up) }

  // One who's standing is a robe, and a strip from their feet to the top of their hat.
  above_feet = up - figure.hop
  is_in_robe(across / robe_share, above_feet - leg_length)
    or (across <= hat_radius and 0.0 <= above_feet <= leg_length + crown_height + hat_height)
}

fn is_in_robe(across: F64, up: F64) -> Bool {
  up >= 0.0 and across <= courtier_width / 2.0 * (1.0 - up / courtier_height)
}
