// What to play as a tick begins. On green, all of it comes from wheels meeting walnuts.
import ../rules/crows { hop_time }
import ../rules/music { Voice }
import ../rules/road { Road, Strike }
import ../rules/street { Street, voice_of }
import ../rules/timeline { Tick, second, tick_length }
import ../rules/units {
  Dash, dash_count, lane_count, ticks_per_bar, ticks_per_beat, ticks_per_dash,
}
import ./instruments { Sound }

// `semitones` raises the sound from its own pitch, and `pan` runs from -1 on the left to 1.
pub data Cue { sound: Sound, force: F64 = 1.0, semitones: F64 = 0.0, pan: F64 = 0.0 }

// Every crack has its own snap. Cracks that come together in one lane play its voice once, as the
// hardest of them would, and the same goes for the strikes under one sign. A peck is heard beside
// the wheels, so neither takes the other's note away.
pub fn cues_of(tick: Tick) -> List<Cue> {
  claim result.count(cue => cue.sound == :shell) == tick.strikes.count(it => it.touch is :crack(_))

  // A lane's voice sounds exactly when a walnut cracks there, whatever else is going on.
  claim every lane in 0..lane_count { plays_voice(result, lane) == has_crack(tick, lane) }
  claim every strike in tick.strikes { hums_sign(result, tick.road.street, strike.dash) }

  // No sign hums by itself, and green is silent between its cracks.
  claim every cue in result {
    if cue.sound == :hum { is_struck_note(tick, cue) }
  }

  claim if tick.strikes.is_empty() and tick.road.phase.light() != :red { result.is_empty() }

  // Nothing is louder than a first axle's full force. Nor is a force ever infinite or NaN, which
  // Web Audio would refuse.
  claim every cue in result { 0.0 < cue.force <= 1.0 }

  var cues = breakdown(tick)
  for strike in tick.strikes {
    invariant every cue in cues { lane_of(cue.sound) is none }

    cues.push(if strike.is_crack() { shell_cue(strike) } else { peck_cue(strike) })
  }

  for lane in 0..lane_count {
    invariant every other in 0..lane_count {
      plays_voice(cues, other) == (other < lane and has_crack(tick, other))
    }

    if hardest(tick, it => it.lane == lane and it.is_crack()) is some(strike) {
      cues.append(voice_cues(tick.road, strike))
    }
  }

  for dash in 0..dash_count {
    invariant every strike in tick.strikes {
      if strike.dash < dash { hums_sign(cues, tick.road.street, strike.dash) }
    }

    if hardest(tick, it => it.dash == dash) is some(strike) {
      cues.push(sign_cue(tick.road, strike))
    }
  }

  cues
}

// Swing only moves sounds. A scene has the same ones however it swings, and whenever it's played.
pub proof fn swing_changes_no_sound(tick: Tick, other: Tick) {
  require other.strikes == tick.strikes and other.tempo == tick.tempo
  require other.road
    == Road { ..tick.road, street: Street { ..tick.road.street, swing: other.road.street.swing } }
  claim identical(rev_pitch(other), rev_pitch(tick))
  claim identical(cues_of(other), cues_of(tick))
}

spec fn has_crack(tick: Tick, lane: Int) -> Bool {
  any strike in tick.strikes { strike.lane == lane and strike.touch is :crack(_) }
}

spec fn plays_voice(cues: [Cue], lane: Int) -> Bool {
  any cue in cues { lane_of(cue.sound) == lane }
}

// The hum's own pitch is an octave above middle C.
spec fn hums_sign(cues: [Cue], street: Street, dash: Dash) -> Bool {
  note = street.scale.note_of(street.signs[dash])
  any cue in cues {
    cue.sound == :hum and cue.semitones == F64(note.semitones() - 12)
  }
}

spec fn is_struck_note(tick: Tick, cue: Cue) -> Bool {
  street = tick.road.street
  any strike in tick.strikes {
    cue.semitones == F64(street.scale.note_of(street.signs[strike.dash]).semitones() - 12)
  }
}

spec fn lane_of(sound: Sound) -> Int? {
  match sound {
    :hat => 0
    :clap => 1
    :taiko => 2
    :chord => 3
    :bass => 4
    :kick => 5
    else => none
  }
}

fn hardest(tick: Tick, is_included: fn(Strike) -> Bool) -> Strike? {
  tick.strikes.filter(is_included).max_by(force_of)
}

// The first axle is the heaviest. Those behind it start soft and swell, which shapes a roll.
fn force_of(strike: Strike) -> F64 {
  claim 0.25 <= result <= 1.0

  match strike.touch {
    :crack(axle) if axle.number == 0 => 1.0
    :crack(axle) => 0.25 + 0.55 * F64(axle.number) / F64(axle.vehicle.axles().size - 1)
    :peck | :lay => 0.55
  }
}

fn pan_of(dash: Dash) -> F64 { F64(dash) / F64(dash_count - 1) - 0.5 }

fn shell_cue(strike: Strike) -> Cue {
  semitones = F64(3 - 2 * strike.lane)
  Cue { sound: :shell, force: force_of(strike), semitones, pan: pan_of(strike.dash) }
}

fn sign_cue(road: Road, strike: Strike) -> Cue {
  claim 0.0 < result.force <= 1.0

  semitones = F64(road.street.scale.note_of(road.street.signs[strike.dash]).semitones() - 12)
  force = force_of(strike)
  Cue { sound: :hum, force: force * force.sqrt(), semitones, pan: pan_of(strike.dash) }
}

// A beak keeps the lanes apart by their pitch.
table peck_pitch(voice: Voice) -> F64 {
  :hat   => 12.0
  :clap  => 7.0
  :taiko => 0.0
  :chord => -5.0
  :bass  => -12.0
  :kick  => -24.0
}

fn peck_cue(strike: Strike) -> Cue {
  semitones = peck_pitch(voice_of(strike.lane))
  Cue { sound: :peck, force: force_of(strike), semitones, pan: pan_of(strike.dash) }
}

fn voice_cues(road: Road, strike: Strike) -> List<Cue> {
  proved require strike.is_crack()
  claim result.size > 0 and every cue in result { lane_of(cue.sound) == strike.lane }
  claim every cue in result { 0.0 < cue.force <= 1.0 }

  (voice, force, pan) = (voice_of(strike.lane), force_of(strike), pan_of(strike.dash))
  :crack(axle) = strike.touch else panic("only a wheel plays a lane's voice")

  // The chord changes with each lap, and the bass jumps an octave on every other axle.
  (scale, lap, jump) = (road.street.scale, road.bars_gone / 2, axle.number % 2 * 12)
  match voice {
    :hat => [Cue { sound: :hat, force: force * force, pan }]
    :clap => [Cue { sound: :clap, force: force.sqrt() }]
    :taiko => [Cue { sound: :taiko, force, pan }]
    :chord => scale.chord(lap)
      .map(note => Cue { sound: :chord, force, semitones: F64(note.semitones()), pan })
    :bass => [Cue { sound: :bass, force, semitones: F64(scale.root(lap).semitones() + 24 + jump) }]
    :kick => [Cue { sound: :kick, force: force.sqrt() }]
  }
}

// Red is all wipers and idling bass. The engines rev through its last bar, and then the crows go.
fn breakdown(tick: Tick) -> List<Cue> {
  claim every cue in result { cue.sound is :wiper | :engine | :rev | :wings }
  claim every cue in result { 0.0 < cue.force <= 1.0 }
  claim result.is_empty() or tick.road.phase.light() == :red

  var cues = List<Cue>()
  clock = tick.road.phase.red_clock() else return cues
  if not (0 <= clock <= hop_time) { return cues }
  if clock == hop_time { return [Cue { sound: :wings }] }
  if clock % ticks_per_beat == 0 {
    side = F64(clock / ticks_per_beat % 2)
    cues.push(Cue { sound: :wiper, semitones: -3.0 * side, pan: side - 0.5 })
  }

  if clock % ticks_per_dash == 0 {
    root = tick.road.street.scale.root(clock / ticks_per_bar)
    force = if clock % ticks_per_beat == 0 { 1.0 } else { 0.7 }
    cues.push(Cue { sound: :engine, force, semitones: F64(root.semitones() + 24) })
  }

  if tick.road.phase.tick == 0 and rev_pitch(tick) is some(semitones) {
    cues.push(Cue { sound: :rev, semitones })
  }

  cues
}

// The rev's pitch during this tick, if it's in red's last bar. At that pitch a beat plays just
// its own share of the recording, so the rev ends with the bar however the tempo changes. It goes
// by the tempo and not by the tick's own length, or swing would make it warble.
pub fn rev_pitch(tick: Tick) -> F64? {
  if tick.road.phase.bar != :revving { return none }
  bar_seconds = F64(tick_length(tick.tempo) * ticks_per_bar) / F64(second)
  -12.0 * bar_seconds.log2()
}
