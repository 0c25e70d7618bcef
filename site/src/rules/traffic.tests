test "traffic waits a dash short of the first, and reaches it on the downbeat" {
  expect wave_at(:near, Phase { bar: :revving, tick: 27 }) == Wave { from: -60, to: -60 }
  expect wave_at(:near, Phase { bar: :revving, tick: 31 })?.to == 0
  expect wave_at(:near, Phase { bar: :pulling_away }) == Wave { from: 0, to: 15 }
}

test "the road ahead is empty on the first lap, but not on the second" {
  expect wave_at(:far, Phase { bar: :pulling_away }) is none
  expect wave_at(:far, Phase { bar: :entering })?.from == 960
}
