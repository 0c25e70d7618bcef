// Every sound on the street, worked out sample by sample.
import ./synthesis { Filter, Noise, attack, decay, render, saw, sine, thump }

// `level` is its place in the mix, and `wetness` is how much of it rings on between the buildings.
pub table Sound | level: F64 | wetness: F64 {
  hat           | 0.32       | 0.08
  clap          | 0.75       | 0.35
  taiko         | 0.46       | 0.25
  chord         | 0.17       | 0.5
  bass          | 0.36       | 0.0
  kick          | 0.66       | 0.0
  shell         | 0.22       | 0.15
  hum           | 0.15       | 0.9
  peck          | 0.34       | 0.4
  wiper         | 0.17       | 0.15
  engine        | 0.25       | 0.0
  rev           | 0.3        | 0.3
  wings         | 0.3        | 0.4
}

// A pitched sound is made at a C, and is played faster or slower for other notes.
const middle_c = 261.6256

pub fn Sound.samples(self) -> List<F32> {
  match self {
    :hat => hat()
    :clap => clap()
    :taiko => taiko()
    :chord => chord_tone()
    :bass => bass()
    :kick => kick()
    :shell => shell()
    :hum => hum()
    :peck => peck()
    :wiper => wiper()
    :engine => engine()
    :rev => rev()
    :wings => wings()
  }
}

fn hat() -> List<F32> {
  var noise = Noise {}, filter = Filter {}
  render(0.14, time => {
    metal = sine(5310.0 * time + 0.9 * sine(3733.0 * time))
    filter.split(noise.next() + 0.4 * metal, 7500.0, resonance: 1.4).high * decay(time, 0.028)
  })
}

// Three hands land just apart, and the last rings on.
fn clap() -> List<F32> {
  var noise = Noise {}, filter = Filter {}
  render(0.3, time => {
    hands = if time < 0.018 {
      decay(time.floor_mod(0.009), 0.004)
    } else {
      decay(time - 0.018, 0.055)
    }

    filter.split(noise.next(), 1350.0, resonance: 1.3).band * hands
      + 0.14 * sine(196.0 * time) * decay(time, 0.04)
  })
}

fn taiko() -> List<F32> {
  var noise = Noise {}, filter = Filter {}
  render(0.4, time => {
    head = thump(110.0, 70.0, 0.02, time) * decay(time, 0.085)
    overtones = (sine(187.0 * time) + 0.7 * sine(262.0 * time)) * decay(time, 0.04)
    stick = filter.split(noise.next(), 1100.0).band * decay(time, 0.014)
    head + 0.45 * overtones + 3.5 * stick
  })
}

fn chord_tone() -> List<F32> {
  var filter = Filter {}
  render(0.45, time => {
    strings = saw(middle_c * 0.996, time) + saw(middle_c * 1.004, time)
    cutoff = 650.0 + 3400.0 * decay(time, 0.07)
    filter.split(strings, cutoff, resonance: 1.2).low * attack(time, 0.001) * decay(time, 0.13)
  })
}

// The sawtooth lets it be heard on speakers that are too small for the sine.
fn bass() -> List<F32> {
  var filter = Filter {}
  pitch = middle_c / 4.0
  render(0.23, time => {
    growl = filter.split(saw(pitch, time), 260.0 + 1500.0 * decay(time, 0.055), resonance: 2.2).low
    (growl - 0.45 * sine(pitch * time)).tanh() * attack(time, 0.002) * decay(time, 0.3)
  })
}

fn kick() -> List<F32> {
  render(0.34, time => {
    body = thump(50.0, 150.0, 0.022, time) * decay(time, 0.085)
    (1.8 * body).tanh() + 0.2 * sine(1700.0 * time) * decay(time, 0.003)
  })
}

// A shell gives way in a few quick snaps.
fn shell() -> List<F32> {
  var noise = Noise {}, filter = Filter {}
  render(0.05, time => {
    snaps = noise.next() * decay(time.floor_mod(0.0065), 0.001) * decay(time, 0.012)
    filter.split(snaps, 2900.0, resonance: 3.0).band
  })
}

// A glassy ping, which settles into the flutter of a neon tube.
fn hum() -> List<F32> {
  pitch = 2.0 * middle_c
  render(0.9, time => {
    glass = sine(pitch * time + (0.08 + 0.26 * decay(time, 0.05)) * sine(2.0 * pitch * time))
    tube = 0.3 * sine(1.006 * pitch * time)
      + 0.16 * sine(2.0 * pitch * time) * (1.0 + 0.5 * sine(13.0 * time))
    (glass + tube) * attack(time, 0.002) * decay(time, 0.19)
  })
}

fn peck() -> List<F32> {
  render(
    0.09,
    time => sine(880.0 * time) * decay(time, 0.014)
      + 0.6 * sine(2310.0 * time) * decay(time, 0.005),
  )
}

// A soft knock as the blade turns, and then rubber sweeping over wet glass.
fn wiper() -> List<F32> {
  var noise = Noise {}, filter = Filter {}
  length = 0.4
  render(length, time => {
    speed = sine(0.5 * time / length)
    sweep = filter.split(noise.next(), 700.0 + 2200.0 * speed, resonance: 2.0).band * speed.powi(2)
    sweep + sine(130.0 * time) * decay(time, 0.025)
  })
}

// One throb of an idling engine.
fn engine() -> List<F32> {
  var filter = Filter {}
  render(0.22, time => {
    filter.split(saw(middle_c / 4.0, time), 340.0, resonance: 1.5).low * attack(time, 0.012)
      * decay(time, 0.16)
  })
}

// It lasts for one second, and is stretched to fit.
fn rev() -> List<F32> {
  var noise = Noise {}, filter = Filter {}
  render(1.0, time => {
    motor = saw(80.0 + 130.0 * time, time) + 0.7 * noise.next()
    filter.split(motor, 400.0 + 5500.0 * time * time, resonance: 2.0).low * time
  })
}

// A clatter of wings, with a caw over it.
fn wings() -> List<F32> {
  var noise = Noise {}, air = Filter {}, throat = Filter {}
  render(0.42, time => {
    flaps = air.split(noise.next(), 900.0).band * sine(8.0 * time).powi(4)
    rasp = saw(590.0 - 230.0 * time, time) * (1.0 + 0.8 * sine(72.0 * time)) + 0.5 * noise.next()
    caw = throat.split(rasp, 1450.0, resonance: 3.0).band * max(sine(time / 0.6), 0.0)
    flaps + 0.2 * caw
  })
}

// How the street answers a click.
pub fn street_echo(seed: Int) -> List<F32> {
  var noise = Noise { state: seed }, walls = Filter {}, rumble = Filter {}
  render(2.0, time => {
    muffled = walls.split(noise.next(), 4200.0 - 1500.0 * time).low
    rumble.split(muffled, 220.0).high * attack(time, 0.02) * decay(time, 0.42)
  })
}

// A hiss, with the odd drop landing close by.
pub fn rainfall(seed: Int) -> List<F32> {
  var noise = Noise { state: seed }, air = Filter {}, puddle = Filter {}
  render(3.0, _ => {
    drop = if noise.next() > 0.998 { 30.0 * noise.next() } else { 0.0 }
    air.split(noise.next(), 3200.0, resonance: 0.4).band
      + 0.3 * puddle.split(drop, 2400.0, resonance: 5.0).band
  })
}
