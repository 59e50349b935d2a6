const flat = Sheet { sag: 0.0, lean: 0.0 }

fn centers(filled: Square, flight: Flight?) -> List<Point> {
  helpings(flat, filled, flight).flat_map(helping => helping.grains.map(grain => grain.center))
}

test "through seven squares, every grain that's counted is drawn" {
  for i, count in [1, 3, 7, 15, 31, 63, 127] {
    thrown = Flight { square: i + 1, pull: 50 }
    expect centers(i + 1, none).size == count
    expect centers(i + 1, thrown).size == count
    expect centers(i + 1, Flight { ..thrown, elapsed: thrown.rise_time() }).size == 2 * count + 1
  }
}

test "no grain jumps as a throw begins or ends" {
  square = each(1..28)
  thrown = Flight { square, pull: 80 }
  expect centers(square, thrown) == centers(square, none)
  settled = centers(square + 1, none)
  expect centers(square, Flight { ..thrown, elapsed: thrown.duration() }).all(it => settled.has(it))
}
