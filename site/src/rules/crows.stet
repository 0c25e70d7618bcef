// Where the crows are. Every walnut has a crow, which only ever moves across the street, in line
// with its own dash. So whether it's safe depends on how far out it is and how high, and not on
// its lane.
import ./signal { Phase, last_beat, turn_time }
import ./traffic { Place, wave_at }
import ./units { Dash, dash_position, ticks_per_bar, ticks_per_beat, ticks_per_dash }
import ./vehicles { Vehicle }

// How far a crow has got with bringing its walnut, in ticks. It flies in above the traffic, lets
// go over the dash, flies on to its post, and only then comes down. To leave, it goes back again.
pub type Errand = Int where away <= it <= settled

pub const away = 0
pub const over_dash = 3
const over_post = 9
pub const settled = 12

// `out` is 0 on the curb and 100 at the walnut, and `height` is 0 on the ground.
pub data Pose { out: Int, height: Int }

pub const at_walnut = 100
pub const above_traffic = 100

// How far along the street a crow may reach on either side of its dash, with its wings spread.
pub const reach_back = 26
pub const reach_ahead = 60

pub fn pose(errand: Errand, dash: Dash, phase: Phase) -> Pose {
  out = post(dash, phase)
  if errand <= over_dash {
    Pose { out: ramp(errand, away, over_dash), height: above_traffic }
  } else if errand <= over_post {
    flown = ramp(errand, over_dash, over_post)
    Pose { out: at_walnut + (out - at_walnut) * flown / 100, height: above_traffic }
  } else {
    Pose { out, height: above_traffic - ramp(errand, over_post, settled) }
  }
}

// Where a crow stands once it has settled. It goes out behind the last of the traffic, in time for
// its peck, and hops back on the last beat of red. Those nearest the line have to be the quickest.
fn post(dash: Dash, phase: Phase) -> Int {
  if phase.bar == :waiting { return at_walnut }
  clock = phase.red_clock() else return 0
  going_out = ramp(clock, peck_time(dash) - 2 * ticks_per_beat, peck_time(dash) - ticks_per_dash)
  coming_back = ramp(clock, hop_time, hop_time + min(ticks_per_dash + dash, ticks_per_beat))
  going_out - coming_back
}

// How far `now` is from `start` to `end`, in percent.
fn ramp(now: Int, start: Int, end: Int) -> Int {
  if now <= start { 0 } else if now >= end { 100 } else { (now - start) * 100 / (end - start) }
}

// These are by the red clock. The crows peck at the traffic's pace, and lay at twice that.
pub fn peck_time(dash: Dash) -> Int { dash * ticks_per_dash }
pub fn lay_time(dash: Dash) -> Int { turn_time + dash * ticks_per_dash / 2 }
pub const hop_time = 3 * ticks_per_bar + last_beat

// The last moment to send for a new street's crows, if they're to be settled by the turn.
pub const muster_time = turn_time - settled

// No crow is ever hit. From the start of any tick to its end, a crow stays on the curb, or stays
// above the traffic, or else no vehicle of any kind is level with it.
pub proof fn no_crow_is_hit(
  phase: Phase,
  is_red_due: Bool,
  dash: Dash,
  errand: Errand,
  next_errand: Errand,
  place: Place,
  vehicle: Vehicle,
) {
  require (next_errand - errand).abs() <= 1

  spec from = pose(errand, dash, phase)
  spec to = pose(next_errand, dash, phase.next(is_red_due))
  spec spot = dash_position(dash)
  claim if wave_at(place, phase) is some(wave)
      and wave.covers(vehicle.wheelbase(), spot - reach_back, spot + reach_ahead) {
    (from.out == 0 and to.out == 0) or (from.height == above_traffic and to.height == above_traffic)
  }
}

// They aren't safe just by staying at home. Each is at its walnut from its peck until the last
// beat.
pub proof fn crows_stay_until_the_last_beat(phase: Phase, dash: Dash) {
  claim if phase.red_clock() is some(clock) and peck_time(dash) <= clock <= hop_time {
    pose(settled, dash, phase) == Pose { out: at_walnut, height: 0 }
  }
}
