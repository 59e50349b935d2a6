// The rice that has spilled off the board.
import ./geometry { mix, ramp }

// The drift's level once each of these squares is filled. It begins below the stage, and then
// covers the floor, the stairs, the board, the roofs and the horizon.
const levels = [
  (14.0, 930.0), (19.0, 720.0), (22.0, 625.0), (26.0, 440.0), (29.0, 240.0), (32.0, 0.0),
]

pub fn level(fullness: F64) -> F64 {
  var y = levels[0].1
  for i in 1..levels.size {
    y = mix(y, levels[i].1, ramp(fullness, levels[i - 1].0, levels[i].0))
  }

  y
}

expect [1.0, 19.0, 24.0, 32.0, 64.0].map(level) == [930.0, 720.0, 532.5, 0.0, 0.0]
