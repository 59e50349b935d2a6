// Draws one frame, from the back of the stage to the front.
import browser
import ../rules/guests { Guests }
import ../rules/world { World }
import ../stage/borrowings { borrowings }
import ../stage/camera { Camera }
import ../stage/crowd
import ../stage/drift { Drift, level }
import ../stage/geometry { Point, mix, ramp }
import ../stage/heaps
import ../stage/sheet { Sheet }
import ./board
import ./courtiers
import ./dunes
import ./heavens
import ./palace
import ./pen { Pen }
import ./props
import ./rice

pub fn draw(context: CanvasRenderingContext2D, level_camera: Camera, world: World, guests: Guests) {
  // However loosely the resting rice is drawn, nobody can be seen through it.
  claim if world.game.is_hidden() { courtiers.draw never called }

  camera = level_camera.following(world)
  zoom = camera.scale() * F64(context.canvas.width) / camera.width
  context.set_transform(zoom, 0, 0, zoom, zoom * camera.reach(), -zoom * camera.top())
  (pen, sheet, drift) = (Pen(context, 0.0), Sheet(world), Drift(world, camera))

  if not world.game.is_hidden() {
    draw_court(Pen(context, dusk(world)), camera, sheet, world, guests)
  }

  if world.game.is_buried() {
    heavens.draw_sky(pen, camera, drift, world.fullness())
  } else {
    draw_heaps(pen, sheet, world)
  }

  heavens.draw_sights(pen, drift, world.fullness(), world.seconds)
  dunes.draw(pen, drift)
  dunes.draw_fringe(pen, drift, world)
  draw_handle(pen, sheet, world)
}

// The thicker the rice overhead, the darker it is underneath.
fn dusk(world: World) -> F64 {
  if world.game.is_buried() { return 1.0 }
  ramp(world.fullness(), 20.0, 33.0) * ramp(world.lift(), 0.3, 0.9)
}

fn draw_court(pen: Pen, camera: Camera, sheet: Sheet, world: World, guests: Guests) {
  borrowed = borrowings(world.game.round()).map(it => it.fitted(world.room))
  is_awake = world.game.is_giant_awake()
  palace.draw(pen, camera)
  props.draw_carpet(pen, world.game.round(), world.room)
  for item in borrowed.filter(it => not it.is_in_front()) { props.draw(pen, item, is_awake) }
  board.draw_cords(pen, sheet)
  draw_crowd(pen, world, guests)
  for item in borrowed.filter(it => it.is_in_front()) { props.draw(pen, item, is_awake) }
  if is_awake { props.draw_gift(pen, world.seconds) }
  if is_awake and guests.began_with_everyone { props.draw_giants_garland(pen, world.room) }
  board.draw(pen, sheet)
}

fn draw_crowd(pen: Pen, world: World, guests: Guests) {
  figures = crowd.figures(world)
  for figure in figures {
    if guests.honor(figure.stance.courtier) == :glow { courtiers.draw_halo(pen, figure) }
  }

  // A bowing head goes in front of the neighbors in its row, who could otherwise hide it.
  for figure in figures.sorted_by(it => (it.foot.y, it.bow)) {
    courtiers.draw(pen, figure, guests.honor(figure.stance.courtier))
  }

  for figure in figures {
    if figure.stance.courtier == guests.marked(world.game) { courtiers.draw_marker(pen, figure) }
  }
}

// The first few grains are drawn large, so that they can be followed by eye.
fn draw_heaps(pen: Pen, sheet: Sheet, world: World) {
  size = mix(12.0, 7.0, ramp(world.fullness(), 1.0, 6.0))
  for helping in heaps.helpings(sheet, world.game.filled(), world.game.flight) {
    rice.draw_helping(pen, helping, size)
  }
}

// The ring floats up with the drift, so that there's always something to grab.
fn draw_handle(pen: Pen, sheet: Sheet, world: World) {
  Point { x, y } = sheet.ring()
  depth = mix(10.0, 200.0, ramp(world.fullness(), 22.0, 32.0))
  ring = Point(x, min(y, level(world.fullness()) + depth + world.board.bounce.offset))
  opacity = if sheet.hoisted > 0.0 { ramp(world.lift(), 0.5, 0.0) } else { 1.0 }
  pen.faded(opacity, () => board.draw_ring(pen, ring, world.hand.pull()))

  is_new_to_it = world.game.throws == 0 or world.game.round() == 1
  if is_new_to_it and world.game.flight is none { board.draw_hint(pen, ring, world.seconds) }
}
