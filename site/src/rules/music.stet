// What the board, the rice and the court sound like.
import ../stage/geometry { scatter }
import ./court { watcher_count }
import ./flight { Pull }
import ./game { Game }
import ./grains { Square }
import ./spring { wobble_time }

// A plucked note, whose times are in seconds. It slides up to its pitch from `bend` times that.
pub data Note { pitch: F64, volume: F64, length: F64, delay: F64 = 0.0, bend: F64 = 1.0 }

// The court's tune is in semitones above A, and its beat is in milliseconds.
const tune = [0, 7, 8, 7, 12, 7, 4, 5, 7, 4, 1, 4, 5, 1, 0, -5, 0]
const beat = 240

pub fn twang(square: Square, pull: Pull) -> List<Note> {
  wobble = F64(wobble_time(square)) / 1000.0
  (pitch, volume) = (40.0 + 42.0 / wobble, 0.1 + 0.002 * F64(pull))
  low = Note { pitch, volume, length: 0.3 + wobble, bend: 0.55 }
  [low, Note { ..low, pitch: 2.02 * pitch, volume: volume / 2.0 }]
}

// The top of the arc brings a pop by daylight, and the court's own music once it's buried.
pub fn at_the_top(game: Game) -> List<Note> {
  flight = game.flight else return []
  if game.is_giant_awake() { return gongs() }
  if game.is_buried() { return band(flight.hang_time(), watcher_count(game.round())) }
  [Note { pitch: 1320.0, volume: 0.08, length: 0.12, bend: 0.5 }]
}

// The band plays for as long as the look lasts, and drops more notes the more of it is staring.
fn band(milliseconds: Int, watchers: Int) -> List<Note> {
  var notes = List<Note>()
  for i in 0..min(milliseconds / beat, tune.size) {
    is_dropped = i > 0 and (7 * i) % tune.size < watchers / 3
    if is_dropped { continue }
    pitch = 440.0 * (F64(tune[i]) / 12.0).exp2()
    notes.push(Note { pitch, volume: 0.07, length: 0.7, delay: F64(i * beat) / 1000.0 })
  }

  notes
}

fn gongs() -> List<Note> {
  [110.0, 164.0, 221.5, 279.0].map(pitch => Note { pitch, volume: 0.12, length: 4.0 })
}

pub fn chime() -> List<Note> {
  first = Note { pitch: 1318.5, volume: 0.09, length: 0.9 }
  [first, Note { ..first, pitch: 1760.0, delay: 0.08 }]
}

pub fn patter(square: Square) -> List<Note> {
  List.filled_by(min(2 * square - 1, 48), i => Note {
    pitch: 1800.0 + 3200.0 * scatter(i, square),
    volume: 0.05 - 0.0008 * F64(i),
    length: 0.03,
    delay: 0.014 * F64(i) + 0.03 * scatter(i, 70),
  })
}
