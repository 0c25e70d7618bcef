import ../rules/street { Lane, Street }
import ../rules/timeline { Timeline }

// Four bars of green and four of red, from the first downbeat.
fn cycle_of(written: Street) -> List<Tick> {
  street = Street { ..written, green_time: :brief }
  var timeline = Timeline(Road.starting(street), 0)
  for _ in 0..265 { timeline.extend(street, false) }
  timeline.ticks[10..]
}

fn heard(ticks: [Tick], sound: Sound) -> List<Cue> {
  ticks.flat_map(cues_of).filter(cue => cue.sound == sound)
}

test "on green, a shell sounds for each crack, and there's silence between them" (street: Street) {
  for tick in cycle_of(street)[..128] {
    cues = cues_of(tick)
    expect cues.count(cue => cue.sound == :shell) == tick.strikes.size
    expect cues.is_empty() == tick.strikes.is_empty()
    expect cues.all(cue => 0.0 < cue.force <= 1.0)
  }
}

test "each lane has its own voice" {
  lane = each(0..6)
  var street = Street {}
  street.lanes[lane] = Lane.of(:cart, "o")
  expect cues_of(cycle_of(street)[0])[1].sound.name
    == ["hat", "clap", "taiko", "chord", "bass", "kick"][lane]
}

test "a crack hums the sign over its walnut, so a bus plays the tune in canon" {
  var street = Street {}
  street.lanes[0] = Lane.of(:bus, "o.o")
  street.signs[0] = :noodles
  street.signs[2] = :moon

  // E4 and A5, counted from the hum's own C5.
  expect heard(cycle_of(street)[..64], :hum).map(cue => cue.semitones) == [-8.0, 9.0, -8.0, 9.0]
}

test "the bass follows the chords from lap to lap, an octave up on the back axle" {
  var street = Street {}
  street.lanes[4] = Lane.of(:van, "o")
  expect heard(cycle_of(street), :bass).map(cue => cue.semitones) == [-3.0, 9.0, -7.0, 5.0]
}

test "red has wipers, idling bass and soft pecks, and no drums" {
  var street = Street {}
  street.lanes[5] = Lane.of(:cart, "o...o...o")
  red = cycle_of(street)[128..]
  counts =
    [Sound.wiper, :engine, :peck, :rev, :wings, :kick, :shell].map(sound => heard(red, sound).size)
  expect counts == [15, 30, 6, 1, 1, 0, 0]
  expect heard(red, :hum).all(cue => cue.force < 0.5)
  expect cues_of(red[120]) == [Cue { sound: :wings }]
}

test "two wheels that land together in a lane crack two shells, but beat the drum once" {
  var street = Street {}
  street.lanes[5] = Lane.of(:van, "o.o")
  cues = cues_of(cycle_of(street)[8])
  expect cues.map(cue => cue.sound) == [:shell, :shell, :kick, :hum, :hum]
  expect cues[2].force == 1.0
}
