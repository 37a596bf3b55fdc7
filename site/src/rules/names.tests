fn spot_at(x: Int, y: Int, prefers_above: Bool = false) -> Spot {
  Spot { x, y, letters: 10, prefers_above }
}

test "a name stays on its own side of its dot while there's room" {
  expect name_offsets([spot_at(100, 50, prefers_above: true), spot_at(100, 50), spot_at(180, 50)])
    == [-13, 21, 21]
}

test "a name changes sides to keep off another name, or off a dot" {
  expect name_offsets([spot_at(100, 90, prefers_above: true), spot_at(110, 50)]) == [-13, -13]
  expect name_offsets([spot_at(100, 70, prefers_above: true), spot_at(110, 50)]) == [21, -13]
}

test "three dots in one place have a line each for their names" {
  expect name_offsets([spot_at(100, 50, prefers_above: true), spot_at(100, 50), spot_at(100, 50)])
    == [-13, 21, 36]
}
