test "a heavier board twangs lower and longer" {
  for square in 2..=64 {
    (light, heavy) = (twang(square - 1, 50)[0], twang(square, 50)[0])
    expect heavy.pitch < light.pitch and heavy.length > light.length
  }
}

test "a longer look hears more of the tune, and a staring band plays less of it" {
  expect [680, 2300, 4100].map(look => band(look, 1).size) == [2, 9, 17]
  expect [24, 48].map(watchers => band(4100, watchers).size) == [10, 2]
}
