// The parts that the sounds are built from.
import math { pi, tau }

pub const sample_rate = 44_100

// Samples a function of the time in seconds. The loudest sample is 1, and the end fades out so that
// it doesn't click.
pub fn render(seconds: F64, sample_at: fn(F64) -> F64) -> List<F32> {
  count = (seconds * F64(sample_rate)).to_int_clamped(low: 1)
  var samples = List<F64>(), peak = 0.0
  for i in 0..count {
    fade = min(10.0 * F64(count - 1 - i) / F64(count), 1.0)
    sample = fade * sample_at(F64(i) / F64(sample_rate))
    peak = max(peak, sample.abs())
    samples.push(sample)
  }

  samples.map(sample => F32(sample / peak))
}

pub fn sine(cycles: F64) -> F64 { (tau * cycles).sin() }

// A sawtooth, with its edge rounded over two samples to keep the aliasing down.
pub fn saw(frequency: F64, time: F64) -> F64 {
  (phase, step) = ((frequency * time).floor_mod(1.0), frequency / F64(sample_rate))
  after_edge = max(1.0 - phase / step, 0.0)
  before_edge = max(1.0 - (1.0 - phase) / step, 0.0)
  2.0 * phase - 1.0 + after_edge.powi(2) - before_edge.powi(2)
}

// A drumhead, whose pitch starts higher by `bend` and settles.
pub fn thump(frequency: F64, bend: F64, settling: F64, time: F64) -> F64 {
  sine(frequency * time + bend * settling * attack(time, settling))
}

pub fn decay(time: F64, lifetime: F64) -> F64 { (-time / lifetime).exp() }
pub fn attack(time: F64, lifetime: F64) -> F64 { 1.0 - decay(time, lifetime) }

// White noise, by Lehmer's generator.
pub data Noise { state: Int = 20_270_108 }

pub fn Noise.next(edit self) -> F64 {
  modulus = 2_147_483_647
  @state = @state * 48_271 % modulus
  2.0 * F64(@state) / F64(modulus) - 1.0
}

// A state-variable filter, which stays stable while its cutoff sweeps.
pub data Filter { band_state: F64 = 0.0, low_state: F64 = 0.0 }
pub data Bands { low: F64, band: F64, high: F64 }

pub fn Filter.split(edit self, input: F64, cutoff: F64, resonance: F64 = 0.7) -> Bands {
  (gain, damping) = ((pi * cutoff / F64(sample_rate)).tan(), 1.0 / resonance)
  high = (input - (damping + gain) * @band_state - @low_state) / (1.0 + gain * (gain + damping))
  band = gain * high + @band_state
  low = gain * band + @low_state
  @band_state = band + gain * high
  @low_state = low + gain * band
  Bands { low, band, high }
}
