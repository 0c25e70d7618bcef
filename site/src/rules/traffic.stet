// Where the traffic is. It moves in waves of one vehicle to a lane, with their first axles in line,
// and the waves are a lap apart. Both the sound and the picture take their wheels from here.
import ./signal { Bar, Phase, go_tick }
import ./units { Dash, dash_count, dash_position, dash_spacing, stride, ticks_per_bar }
import ./vehicles { Vehicle, longest_wheelbase, overhang }

// Where a first axle waits, and the line that the bumper then touches.
pub const waiting_place = -dash_spacing
pub const stop_line = waiting_place + overhang

// The stretch of road that's in the picture.
pub const road_start = -6 * dash_spacing
pub const road_end = dash_count * dash_spacing

// The gantry with the lanes' names hides the road up to here. gantry.css has its length too.
pub const gantry_end = road_start + 168

// Where a wave's first axles are as a tick begins, and as it ends.
pub data Wave { from: Int, to: Int }

// Two waves can be in the picture at once. The near one is coming up to the line, or has lately
// crossed it, and the far one is a lap ahead.
pub type Place = near | far

fn rolling(bars_gone: Int, tick: Int) -> Int { (bars_gone * ticks_per_bar + tick) * stride }

fn braking(tick: Int) -> Int {
  distance = waiting_place - rolling(-1, 0)
  ticks_left = ticks_per_bar - tick
  waiting_place - distance * ticks_left * ticks_left / (ticks_per_bar * ticks_per_bar)
}

// Traffic leaps off the line, so that it reaches the first dash on the downbeat.
table getaway(ticks_since_green: Int) -> Int {
  1    => 6
  2    => 22
  3    => 42
  4    => dash_spacing
  else => 0
}

fn first_axle(place: Place, bar: Bar, tick: Int) -> Int? {
  match (place, bar) {
    (:near, :pulling_away | :entering) => rolling(0, tick)
    (:near, :crossing) => rolling(-1, tick)
    (:near, :braking) => braking(tick)
    (:near, :revving) => waiting_place + getaway(tick - go_tick)
    (:near, _) => waiting_place
    (:far, :crossing | :braking) => rolling(1, tick)
    (:far, :entering | :pecking_near) => rolling(2, tick)
    (:far, _) => none
  }
}

pub fn wave_at(place: Place, phase: Phase) -> Wave? {
  Wave {
    from: try first_axle(place, phase.bar, phase.tick),
    to: try first_axle(place, phase.bar, phase.tick + 1),
  }
}

// Halfway through each lap the near wave becomes the far one, and another sets out behind it.
pub fn brings_new_wave(phase: Phase) -> Bool {
  phase.bar is :crossing | :braking and phase.tick == 0
}

pub fn Wave.is_waiting(self) -> Bool { @from == waiting_place and @to == waiting_place }

// Whether the longest vehicle would be in the picture, with its first axle here.
pub fn is_in_sight(axle: Int) -> Bool {
  claim every vehicle: Vehicle {
    (nose, tail) = (axle + overhang, axle - vehicle.wheelbase() * stride - overhang)
    if road_start <= nose and tail <= road_end { result }
  }

  road_start - overhang <= axle <= road_end + longest_wheelbase * stride + overhang
}

// Where the axle that's `lag` strides behind the first is, as the tick begins.
pub fn Wave.axle(self, lag: Int) -> Int { @from - lag * stride }

// Whether any part of a vehicle with this wheelbase is between two points, at any time in the tick.
pub fn Wave.covers(self, wheelbase: Int, low: Int, high: Int) -> Bool {
  // `no_crow_is_hit` says nothing where this is false, so it mustn't miss any part at any moment.
  claim every front in @from..=@to {
    every part in front - wheelbase * stride - overhang..=front + overhang {
      if low <= part <= high { result }
    }
  }

  @axle(wheelbase) - overhang <= high and low <= @to + overhang
}

// Nobody runs the red: only a green light lets a bumper over the line.
pub proof fn nobody_runs_the_light(phase: Phase, place: Place) {
  claim if wave_at(place, phase) is some(wave) and wave.from <= waiting_place < wave.to {
    phase.light() == :green
  }
}

// A wheel only ever meets a dash as a tick begins, which is when sounds are made. It never slips
// over one partway through a tick, and it never rests on one or backs over it.
pub proof fn wheels_meet_dashes_on_the_tick(phase: Phase, place: Place, lag: Size, dash: Dash) {
  claim if wave_at(place, phase) is some(wave) {
    (from, to) = (wave.from - lag * stride, wave.to - lag * stride)
    from <= to and not (from < dash_position(dash) < to) and not (from == dash_position(dash) == to)
  }
}

// A wave never jumps. If it's in the picture as one tick ends, it's there as the next begins, and
// the other way round. `Road.next` claims the same of what's in it.
pub proof fn traffic_never_jumps(phase: Phase, is_red_due: Bool, place: Place) {
  spec next = phase.next(is_red_due)
  claim if wave_at(place, phase) is some(wave) and is_in_sight(wave.to) {
    any later: Place { wave_at(later, next)?.from == wave.to }
  }

  claim if wave_at(place, next) is some(wave) and is_in_sight(wave.from) {
    any earlier: Place { wave_at(earlier, phase)?.to == wave.from }
  }
}
