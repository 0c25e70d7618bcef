test "a scooter clicks twice within half a beat" {
  expect Vehicle.scooter.axles() == [0, ticks_per_beat / 4]
}

test "a bus answers itself two beats later" {
  expect Vehicle.bus.axles() == [0, 2 * ticks_per_beat]
}

test "a truck's roll only speeds up, and ends in thirty-second notes" {
  axles = Vehicle.truck.axles()
  gaps = List.filled_by(axles.size - 1, i => axles[i + 1] - axles[i])
  expect gaps == [4, 4, 4, 2, 2, 2, 2, 1, 1, 1, 1]
}
