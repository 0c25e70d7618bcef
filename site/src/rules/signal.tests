fn lights_from(start: Phase, ticks: Int, is_red_due: Bool) -> List<Light> {
  var phase = start, lights = List<Light>()
  for _ in 0..ticks {
    lights.push(phase.light())
    phase = phase.next(is_red_due)
  }

  lights
}

test "amber lasts a bar, and red ends half a beat short of four bars" {
  expected = List.filled(32, Light.green)
    + List.filled(32, Light.amber)
    + List.filled(124, Light.red)
    + List.filled(36, Light.green)
  expect lights_from(Phase { bar: :pulling_away }, 224, true) == expected
}

test "the light stays green until red is due" {
  expect lights_from(Phase { bar: :pulling_away }, 500, false).all(light => light == :green)
}

test "the light stays red while the music is stopped" {
  expect lights_from(Phase { bar: :waiting }, 500, each(true, false)).all(light => light == :red)
}
