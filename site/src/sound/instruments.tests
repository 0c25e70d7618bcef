import ./synthesis { sample_rate }

test "every sound stays in range, and ends in silence" {
  samples = Sound.all[each(0..Sound.all.size)].samples()
  expect samples.all(sample => sample.abs() <= 1.0)
  expect samples.any(sample => sample.abs() > 0.99) and samples.last() == 0.0
}

test "whatever a wheel plays speaks within three milliseconds" {
  sound: Sound = each(:hat, :clap, :taiko, :chord, :bass, :kick, :shell, :hum)
  expect sound.samples()[..3 * sample_rate / 1000].any(sample => sample.abs() > 0.25)
}

// How much of one frequency there is in the samples.
fn strength(samples: [F32], frequency: F64) -> F64 {
  var along = 0.0, across = 0.0
  for i, sample in samples {
    cycles = frequency * F64(i) / F64(sample_rate)
    along += F64(sample) * sine(cycles)
    across += F64(sample) * sine(cycles + 0.25)
  }

  along.hypot(across)
}

test "the pitched sounds are in tune with C" {
  (sound, pitch) =
    each((Sound.hum, 523.25), (Sound.chord, 261.63), (Sound.bass, 65.41), (Sound.engine, 65.41))
  samples = sound.samples()
  for quarter_tone in [0.9715, 1.0293] {
    expect strength(samples, pitch) > strength(samples, pitch * quarter_tone)
  }
}
