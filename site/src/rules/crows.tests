test "the first dash's crow hops on the last beat, and is on the curb when the light turns green" {
  outs = [23, 24, 26, 28].map(tick => pose(settled, 0, Phase { bar: :revving, tick }).out)
  expect outs == [100, 100, 50, 0]
}

test "on green, a crow brings its walnut by air and comes down on the curb" (dash: Dash) {
  phase = Phase { bar: :crossing }
  expect pose(over_dash, dash, phase) == Pose { out: 100, height: 100 }
  expect pose(settled, dash, phase) == Pose { out: 0, height: 0 }
}
