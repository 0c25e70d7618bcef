import ../rules/sample_routes { four_kicks }
import ../rules/street { GreenTime, Lane, Street, Swing }
import ../rules/timeline { Timeline }
import ../rules/traffic { Place, wave_at }
import ../rules/units { Tempo }
import ../rules/vehicles { Vehicle }

// A tick for each street and its tempo, from the first downbeat.
fn ticks_at(choices: [(Street, Tempo)]) -> List<Tick> {
  (first, first_tempo) = choices[0]
  var timeline = Timeline(Road.starting(first), first_tempo, 0)
  for _ in 0..9 { timeline.extend(first, first_tempo, false) }
  for (street, tempo) in choices { timeline.extend(street, tempo, false) }
  timeline.ticks[10..]
}

fn ticks_of(streets: [Street], tempo: Tempo = 120) -> List<Tick> {
  ticks_at(streets.map(street => (street, tempo)))
}

// Four bars of green and four of red.
fn cycle_of(street: Street, tempo: Tempo = 120) -> List<Tick> {
  ticks_of(List.filled(256, Street { ..street, green_time: :brief }), tempo: tempo)
}

fn heard(ticks: [Tick], sound: Sound) -> List<Cue> {
  ticks.flat_map(cues_of).filter(cue => cue.sound == sound)
}

test "on green, a shell sounds for each crack, and there's silence between them" (
  street: Street,
  tempo: Tempo,
) {
  for tick in cycle_of(street, tempo: tempo)[..128] {
    cues = cues_of(tick)
    expect cues.count(cue => cue.sound == :shell) == tick.strikes.size
    expect cues.is_empty() == tick.strikes.is_empty()
    expect cues.all(cue => 0.0 < cue.force <= 1.0)
  }
}

test "each lane has its own voice" {
  lane = each(0..6)
  var street = Street {}
  street.lanes[lane] = Lane.of(:cart, "o")
  expect cues_of(cycle_of(street)[0])[1].sound.name
    == ["hat", "clap", "taiko", "chord", "bass", "kick"][lane]
}

test "a crack hums the sign over its walnut, so a bus plays the tune in canon" {
  var street = Street {}
  street.lanes[0] = Lane.of(:bus, "o.o")
  street.signs[0] = :noodles
  street.signs[2] = :moon

  // E4 and A5, counted from the hum's own C5.
  expect heard(cycle_of(street)[..64], :hum).map(cue => cue.semitones) == [-8.0, 9.0, -8.0, 9.0]
}

test "the bass follows the chords from lap to lap, an octave up on the back axle" {
  var street = Street {}
  street.lanes[4] = Lane.of(:van, "o")
  expect heard(cycle_of(street), :bass).map(cue => cue.semitones) == [-3.0, 9.0, -7.0, 5.0]
}

test "red has wipers, idling bass and soft pecks, and no drums" {
  var street = Street {}
  street.lanes[5] = Lane.of(:cart, "o...o...o")
  red = cycle_of(street)[128..]
  counts =
    [Sound.wiper, :engine, :peck, :rev, :wings, :kick, :shell].map(sound => heard(red, sound).size)
  expect counts == [15, 30, 6, 1, 1, 0, 0]
  expect heard(red, :hum).all(cue => cue.force < 0.5)
  expect cues_of(red[120]) == [Cue { sound: :wings }]
}

test "whatever each tick's tempo, red's last bar plays just the rev's one second" (
  tempos: [Tempo; ticks_per_bar],
) {
  choices = List.filled_by(288, i => (Street { green_time: :brief }, tempos[i % ticks_per_bar]))
  expect rev_played(ticks_at(choices)).is_near(F64(second), 1.0)
}

// How much of the rev's recording is played, in microseconds.
fn rev_played(ticks: [Tick]) -> F64 {
  var played = 0.0
  for tick in ticks {
    semitones = rev_pitch(tick) else continue
    played += F64(tick.end - tick.start) * (semitones / 12.0).exp2()
  }

  played
}

test "two wheels that land together in a lane crack two shells, but beat the drum once" {
  var street = Street {}
  street.lanes[5] = Lane.of(:van, "o.o")
  cues = cues_of(cycle_of(street)[8])
  expect cues.map(cue => cue.sound) == [:shell, :shell, :kick, :hum, :hum]
  expect cues[2].force == 1.0
}

fn times_heard(ticks: [Tick], sound: Sound) -> List<Int> {
  var times = List<Int>()
  for time, tick in ticks { times.append(heard([tick], sound).map(_ => time)) }
  times
}

test "a roll that runs into the red keeps all twelve beats, and the crows keep their pecks" {
  var street = Street {}
  street.lanes[2] = Lane.of(:truck, "o....o.........o")
  ticks = cycle_of(street)

  // The first peck comes with a soft axle, and the second with a hard one.
  expect times_heard(ticks[..192], :peck) == [128, 148, 188]
  expect times_heard(ticks, :taiko).filter(time => time >= 124)
    == [124, 128, 132, 136, 138, 140, 142, 144, 145, 146, 147, 148]
}

// When a wheel meets this dash in `cycle_of`, going by the score alone.
fn wheel_times(lane: Lane, dash: Int) -> List<Int> {
  if not lane.walnuts[dash] { return [] }
  lane.vehicle.axles().flat_map(lag => [4 * dash + lag, 64 + 4 * dash + lag])
}

fn beak_times(lane: Lane, dash: Int) -> List<Int> {
  if lane.walnuts[dash] { [128 + 4 * dash, 192 + 2 * dash] } else { [] }
}

test "through green and red, any street plays its score and nothing else" (
  street: Street,
  tempo: Tempo,
) {
  voices: List<List<Text>> = [
    ["hat"],
    ["clap"],
    ["taiko"],
    ["chord", "chord", "chord", "chord"],
    ["bass"],
    ["kick"],
  ]
  var sounds = List.filled(256, List<Text>()), signs = List.filled(256, Set<Int>())
  for number, lane in street.lanes {
    var beats = Set<Int>()
    for dash in 0..dash_count {
      for time in wheel_times(lane, dash) {
        sounds[time].push("shell")
        beats.add(time)
      }

      for time in beak_times(lane, dash) { sounds[time].push("peck") }
      for time in wheel_times(lane, dash) + beak_times(lane, dash) { signs[time].add(dash) }
    }

    for time in beats { sounds[time].extend(voices[number]) }
  }

  for time, tick in cycle_of(street, tempo: tempo) {
    cues = cues_of(tick)
    struck = cues.filter(cue => cue.sound is not (:hum | :wiper | :engine | :rev | :wings))
    expect struck.map(cue => "{cue.sound.name}").sorted() == sounds[time].sorted()

    var tune = List<F64>()
    for dash in 0..dash_count {
      if signs[time].has(dash) {
        tune.push(F64(street.scale.note_of(street.signs[dash]).semitones()))
      }
    }

    expect cues.filter(cue => cue.sound == :hum).map(cue => cue.semitones + 12.0) == tune
    expect cues.all(cue => 0.0 < cue.force <= 1.0)
  }
}

// A kick on every second, which is 16 ticks, and one walnut in the Taiko lane.
fn taiko_street(vehicle: Vehicle, dash: Dash = 8, green_time: GreenTime = :held) -> Street {
  var street = Street { lanes: [Lane { vehicle: :closed }; lane_count], green_time }
  street.lanes[5] = Lane.of(:cart, "o...o...o...o...")
  street.lanes[2].vehicle = vehicle
  street.toggle_walnut(2, dash)
  street
}

// Twelve seconds of that street, with its vehicle changed after 0.75 s.
fn swapped(before: Vehicle, after: Vehicle) -> List<Tick> {
  ticks_of(List.filled(12, taiko_street(before)) + List.filled(180, taiko_street(after)))
}

fn roll_from(start: Int) -> List<Int> {
  [0, 4, 8, 12, 14, 16, 18, 20, 21, 22, 23, 24].map(lag => start + lag)
}

test "a changed vehicle plays out its rhythm, and the new one's begins on the next lap" {
  expect times_heard(swapped(:bus, :cart), :taiko) == [32, 48, 96, 160]
  expect times_heard(swapped(:truck, :closed), :taiko) == roll_from(32)
  expect times_heard(swapped(:truck, :scooter), :taiko) == roll_from(32) + [96, 98, 160, 162]
  expect times_heard(swapped(:scooter, :truck), :taiko) == [32, 34] + roll_from(96) + roll_from(160)
}

test "after any change, the old vehicle's lap and the new one's sound as they do when left alone" {
  left_alone = Vehicle.all.map(vehicle => swapped(vehicle, vehicle).map(cues_of))
  before = Vehicle.all[each(0..Vehicle.all.size)]
  for after in Vehicle.all {
    ticks = swapped(before, after)
    expect times_heard(ticks, :kick) == List.filled_by(12, i => 16 * i)
    for time, tick in ticks {
      expect cues_of(tick) == left_alone[Int(if time < 64 { before } else { after })][time]
    }
  }
}

test "a truck that's changed on amber rolls on into the red as usual" {
  truck = taiko_street(:truck, dash: 15, green_time: :brief)
  cart = taiko_street(:cart, dash: 15, green_time: :brief)
  ticks = ticks_of(List.filled(120, truck) + List.filled(240, cart))
  expect times_heard(ticks, :taiko) == roll_from(60) + roll_from(124) + [316]
  for time, usual in cycle_of(truck) { expect cues_of(ticks[time]) == cues_of(usual) }
}

// How loudly each axle plays each of its sounds in this lane, on a street that's left alone.
fn usual_forces(lane: Int, vehicle: Vehicle) -> List<Map<Sound, F64>> {
  var street = Street {}
  street.lanes[lane] = Lane.of(vehicle, "o")
  ticks = ticks_of(List.filled(vehicle.wheelbase() + 1, street))
  vehicle.axles().map(lag => Map.of(cues_of(ticks[lag]), cue => (cue.sound, cue.force)))
}

test "a first axle plays its shell, its voice and its sign at full force, and no other does" {
  (lane, vehicle) = (each(0..lane_count), Vehicle.all[each(0..Vehicle.all.size)])
  for number, forces in usual_forces(lane, vehicle) {
    expect forces.values().map(force => force == 1.0) == List.filled(3, number == 0)
  }
}

test "a back axle has four fifths of that force, and a roll swells evenly up to it" {
  shells = [Vehicle.scooter, :truck].map(vehicle => {
    usual_forces(2, vehicle).filter_map(it => it.get(:shell)?.to_fixed(2)).join(" ")
  })

  expect shells == ["1.00 0.80", "1.00 0.30 0.35 0.40 0.45 0.50 0.55 0.60 0.65 0.70 0.75 0.80"]
}

// The dash and the usual forces of each axle that's on a walnut, going by where the traffic is.
fn axles_on_walnuts(
  road: Road,
  usual: [List<List<Map<Sound, F64>>>],
) -> List<(Dash, Map<Sound, F64>)> {
  var found = List<(Dash, Map<Sound, F64>)>()
  for place in Place.all {
    wave = wave_at(place, road.phase) else continue
    for lane in 0..lane_count {
      vehicle = road.vehicle_in(place, lane)
      for number, lag in vehicle.axles() {
        dash = Dash.of(wave.axle(lag) / 60) else continue
        if wave.axle(lag) == 60 * dash and road.spots[lane][dash].has_walnut() {
          found.push((dash, usual[lane][Int(vehicle)][number]))
        }
      }
    }
  }

  found
}

// Any edit may follow any other, as with New street, Undo and Redo.
data Edit { street: Street, tempo: Tempo, ticks_kept: u8 }
type Edits = List<Edit> where it.size <= 6

test "however a street is edited, each crack is as loud as the axle that's on it usually plays" (
  first: (Street, Tempo),
  edits: Edits,
  last: (Street, Tempo),
) {
  usual = List.filled_by(lane_count, lane => Vehicle.all.map(it => usual_forces(lane, it)))
  by_beak = heard(cycle_of(taiko_street(:closed))[128..], :hum)[0].force
  edited = edits.flat_map(it => List.filled(it.ticks_kept, (it.street, it.tempo)))
  for tick in ticks_at([first] + edited + List.filled(96, last)) {
    cues = cues_of(tick)
    axles = axles_on_walnuts(tick.road, usual)
    expect cues.filter(cue => cue.sound == :shell).map(cue => cue.force).sorted()
      == axles.filter_map(((_, forces)) => forces.get(:shell)).sorted()

    // A voice or a sign is as loud as the hardest axle that plays it.
    for voice in [Sound.hat, :clap, :taiko, :chord, :bass, :kick] {
      expect cues.first_where(cue => cue.sound == voice)?.force
        == axles.filter_map(((_, forces)) => forces.get(voice)).max()
    }

    for dash in 0..dash_count {
      under_sign = axles.filter(axle => axle.0 == dash)
      by_wheel = under_sign.filter_map(((_, forces)) => forces.get(:hum)).max() else continue
      is_pecked = tick.strikes.any(strike => strike.dash == dash and not strike.is_crack())
      expect cues.first_where(cue => cue.sound == :hum and cue.pan == pan_of(dash))?.force
        == if is_pecked { max(by_wheel, by_beak) } else { by_wheel }
    }

    // Web Audio would refuse a pitch or a pan that wasn't finite.
    expect cues.all(cue => cue.semitones.is_finite() and -1.0 <= cue.pan <= 1.0)
  }
}

// In microseconds from the first downbeat.
fn starts_of(ticks: [Tick], sound: Sound) -> List<Int> {
  times_heard(ticks, sound).map(time => ticks[time].start - ticks[0].start)
}

test "swing leaves steps 1 and 3 on their beats, and makes steps 2 and 4 late" {
  (swing, tempo, kicks) = each(
    (Swing.straight, 120, [0, 250_000, 500_000, 750_000]),
    (Swing.slight, 120, [0, 275_000, 500_000, 775_000]),
    (Swing.shuffle, 120, [0, 330_000, 500_000, 830_000]),
    (Swing.hard, 80, [0, 562_500, 750_000, 1_312_500]),
  )
  lap = 8 * 60 * second / tempo
  expect starts_of(cycle_of(four_kicks(swing), tempo: tempo), :kick)
    == kicks[..] + kicks.map(time => lap + time)
}

fn lone_walnut(lane: Int, vehicle: Vehicle, row: Str, swing: Swing) -> List<Tick> {
  var street = Street { lanes: [Lane { vehicle: :closed }; lane_count], swing }
  street.lanes[lane] = Lane.of(vehicle, row)
  cycle_of(street)[..64]
}

test "a back axle stays the same part of the way through its half, with its shell and its hum" {
  (vehicle, answer) = each(
    (Vehicle.scooter, 400_000),
    (Vehicle.bubble_car, 500_000),
    (Vehicle.taxi, 650_000),
    (Vehicle.van, 800_000),
    (Vehicle.bus, 1_300_000),
  )
  ticks = lone_walnut(1, vehicle, ".o", :lazy)
  for sound in [Sound.clap, :shell, :hum] { expect starts_of(ticks, sound) == [300_000, answer] }
}

test "a truck's roll swings, and each beat is as loud as it is when straight" {
  ticks = lone_walnut(2, :truck, "o", :hard)
  expect starts_of(ticks, :taiko) == [
    0, 375_000, 500_000, 875_000, 937_500, 1_000_000, 1_187_500, 1_375_000, 1_406_250, 1_437_500,
    1_468_750, 1_500_000,
  ]
  expect heard(ticks, :taiko) == heard(lone_walnut(2, :truck, "o", :straight), :taiko)
}

test "however the swing changes, green and red have a straight street's sounds, and its rev" (
  street: Street,
  tempo: Tempo,
  swings: [Swing; 16],
) {
  straight = cycle_of(Street { ..street, swing: :straight }, tempo: tempo)
  streets =
    List.filled_by(256, i => Street { ..street, green_time: :brief, swing: swings[i / 3 % 16] })

  swung = ticks_of(streets, tempo: tempo)
  expect swung.map(cues_of) == straight.map(cues_of)
  expect swung.map(rev_pitch) == straight.map(rev_pitch)
}

test "a swung bar plays the rev's one second too, whatever is chosen for each tick" (
  choices: [(Tempo, Swing); ticks_per_bar],
) {
  timed_streets = List.filled_by(288, i => {
    (tempo, swing) = choices[i % ticks_per_bar]
    (Street { swing, green_time: :brief }, tempo)
  })

  // Each of its 32 ticks is rounded to a microsecond.
  expect rev_played(ticks_at(timed_streets)).is_near(F64(second), 32.0)
}
