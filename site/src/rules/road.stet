// The whole scene during one tick, and what strikes a walnut as that tick begins.
import ./crows { Pose, at_walnut, lay_time, muster_time, peck_time, pose, settled }
import ./signal { Phase, last_beat, last_tick_of_red, start_of_third_bar, turn_time }
import ./spots { Order, Spot, Touch }
import ./street { Street }
import ./traffic { Place, brings_new_wave, gantry_end, is_in_sight, road_start, stop_line, wave_at }
import ./units { Dash, LaneNumber, dash_count, dash_position, lane_count, stride, ticks_per_bar }
import ./vehicles { Axle, Vehicle, overhang }

pub data Road {
  street: Street,
  // The other street that the turn is about to bring, whose crows are on their way.
  coming: Street? = none,
  phase: Phase,
  spots: [[Spot; dash_count]; lane_count],
  // What's really driving in each wave. The street only says what's wanted.
  near_vehicles: [Vehicle; lane_count],
  far_vehicles: [Vehicle; lane_count],
  // How many whole bars have gone by since the traffic pulled away.
  bars_gone: Size = 0,
  is_red_called: Bool = false,
}

pub data Strike { lane: LaneNumber, dash: Dash, touch: Touch }

pub fn Strike.is_crack(self) -> Bool { @touch is :crack(_) }

// The street with its walnuts laid, and the traffic waiting at the line.
pub fn Road.waiting(street: Street) -> Road {
  claim is_laid_out(result, street)

  var spots = [[Spot.bare(); dash_count]; lane_count]
  for lane in 0..lane_count {
    for dash in 0..dash_count {
      spots[lane][dash] = if street.has_walnut(lane, dash) { Spot.laid() } else { Spot.bare() }
    }
  }

  vehicles = street.vehicles()
  Road {
    street,
    phase: Phase { bar: :waiting },
    spots,
    near_vehicles: vehicles,
    far_vehicles: vehicles,
  }
}

// The same, just before the crows hop clear and the light turns green.
pub fn Road.starting(street: Street) -> Road {
  claim is_laid_out(result, street)

  Road { ..Road.waiting(street), phase: Phase { bar: :revving, tick: last_beat - 2 } }
}

spec fn is_laid_out(road: Road, street: Street) -> Bool {
  road.street == street and every lane in 0..lane_count {
    road.vehicle_in(:near, lane) == street.lanes[lane].vehicle and every dash in 0..dash_count {
      road.spots[lane][dash].has_walnut() == street.lanes[lane].walnuts[dash]
    }
  }
}

// The scene one tick later, when an edit or the turn has made the street `street`.
pub fn Road.next(self, street: Street, calls_red: Bool, coming: Street? = none) -> Road {
  // No edit adds a tick to the bar or takes one away.
  claim result.phase.tick == (@phase.tick + 1) % ticks_per_bar
  claim result.street == street and result.coming == coming and result.phase == @next_phase()

  // No axle jumps. A vehicle that's in sight as one tick ends carries on as the next begins, and
  // none comes from nowhere.
  claim every place: Place {
    every lane in 0..lane_count {
      if wave_at(place, @phase) is some(wave) and is_in_sight(wave.to) {
        any later: Place { carries_on(self, place, result, later, lane) }
      }
    }
  }

  claim every place: Place {
    every lane in 0..lane_count {
      if wave_at(place, result.phase) is some(wave) and is_in_sight(wave.from) {
        any earlier: Place { carries_on(self, earlier, result, place, lane) }
      }
    }
  }

  // Nor is a choice ignored. What stands still, or has yet to come into sight, is what's chosen.
  claim if wave_at(:near, result.phase) is some(wave)
      and (wave.from == wave.to or wave.from + overhang < road_start) {
    every lane in 0..lane_count { result.vehicle_in(:near, lane) == street.lanes[lane].vehicle }
  }

  claim every lane in 0..lane_count {
    every dash in 0..dash_count {
      follows(
        @spots[lane][dash],
        result.spots[lane][dash],
        street.has_walnut(lane, dash),
        @is_turning(),
      ) and gets_ready(@spots[lane][dash], result, lane, dash, @is_turning())
    }
  }

  var road = Road { ..self, street, coming, phase: @next_phase() }
  road.is_red_called = (@is_red_called or calls_red) and road.phase.light() == :green
  if road.phase.tick == 0 {
    road.bars_gone = if road.phase.bar == :pulling_away { 0 } else { @bars_gone + 1 }
  }

  road.advance_vehicles()
  for lane in 0..lane_count { road.advance_spots(lane, @is_turning()) }
  road
}

// It's the same vehicle in the same place, except that one that stands at the line may be changed.
spec fn carries_on(road: Road, earlier: Place, next: Road, later: Place, lane: LaneNumber) -> Bool {
  before = wave_at(earlier, road.phase) else return false
  after = wave_at(later, next.phase) else return false
  is_standing_at_line = after.from == after.to and after.from + overhang == stop_line
  before.to == after.from
    and (road.vehicle_in(earlier, lane) == next.vehicle_in(later, lane) or is_standing_at_line)
}

// A crow takes up where it left off, so that the ticks of `no_crow_is_hit` join into one flight. A
// walnut that's on the road stays there for just as long as it's wanted, or until the turn.
spec fn follows(before: Spot, after: Spot, is_wanted: Bool, is_turn: Bool) -> Bool {
  after.last_errand == before.errand
    and (if not is_wanted { not after.has_walnut() })
    and (if is_wanted and before.has_walnut() and not is_turn { after.has_walnut() })
}

// Whether the next tick is the first of another street.
fn Road.is_turning(self) -> Bool { @coming is not none and @phase.red_clock() == turn_time - 1 }

// The turn lays the new street, whatever was on the road before and however that's edited. Every
// road is on course just before the muster, and each tick keeps it so, up to the downbeat.
pub proof fn the_turn_lays_the_new_street(
  road: Road,
  old_street: Street,
  new_street: Street,
  calls_red: Bool,
) {
  spec clock = road.phase.red_clock() else -1
  spec is_next_before_turn = clock + 1 < start_of_third_bar
  claim if clock == muster_time - 1 { is_on_course(road, new_street) }
  claim if road.next(old_street, calls_red, coming: new_street) returns next {
    if is_on_course(road, new_street) and is_next_before_turn { is_on_course(next, new_street) }
  }

  claim if road.next(new_street, calls_red) returns next {
    if is_on_course(road, new_street) and not is_next_before_turn {
      if clock < last_tick_of_red {
        is_on_course(next, new_street)
      } else {
        is_laid_out(next, new_street)
      }
    }
  }
}

// From the turn on, the road has the street's vehicles, and just the walnuts whose time has come.
spec fn is_on_course(road: Road, street: Street) -> Bool {
  clock = road.phase.red_clock() else return false
  clock >= muster_time - 1
    and (if muster_time <= clock < turn_time { road.coming == street })
    and every lane in 0..lane_count {
      (clock < turn_time or road.vehicle_in(:near, lane) == street.lanes[lane].vehicle)
        and every dash in 0..dash_count {
          is_ready(road.spots[lane][dash], street.has_walnut(lane, dash), dash, clock)
        }
    }
}

// This is one spot's part in that, from the tick before.
spec fn gets_ready(before: Spot, road: Road, lane: LaneNumber, dash: Dash, is_turn: Bool) -> Bool {
  (after, is_wanted) = (road.spots[lane][dash], road.street.has_walnut(lane, dash))
  if road.coming is some(street) {
    return not street.has_walnut(lane, dash) or after.errand == min(before.errand + 1, settled)
  }

  clock = road.phase.red_clock() else return true
  if clock >= start_of_third_bar
      and is_turn == (clock == start_of_third_bar)
      and is_ready(before, is_wanted, dash, clock - 1) {
    is_ready(after, is_wanted, dash, clock)
  }
}

// Before the turn, a walnut's crow is on its way. After it, they lay a dash every two ticks.
spec fn is_ready(spot: Spot, is_wanted: Bool, dash: Dash, clock: Int) -> Bool {
  if clock < start_of_third_bar { return not is_wanted or spot.errand > clock - muster_time }
  spot.has_walnut() == (is_wanted and clock >= start_of_third_bar + 2 * dash)
    and (if is_wanted { spot.last_errand == settled and spot.errand == settled })
}

pub fn Road.next_phase(self) -> Phase { @phase.next(@is_red_due()) }

fn Road.is_red_due(self) -> Bool {
  bars_in_a_lap = 2
  @is_red_called or (@street.green_time.bars is some(bars) and @bars_gone + bars_in_a_lap >= bars)
}

pub fn Road.vehicle_in(self, place: Place, lane: LaneNumber) -> Vehicle {
  if place == :near { @near_vehicles[lane] } else { @far_vehicles[lane] }
}

// Whether the vehicle that's chosen for a lane has yet to come out from under the gantry. One that
// stands at the line is changed at once, and so never is.
pub fn Road.is_on_its_way(self, lane: LaneNumber, chosen: Vehicle) -> Bool {
  wave = wave_at(:near, @phase) else return false
  if wave.is_waiting() { return false }
  is_hidden = wave.from + overhang <= gantry_end
  @near_vehicles[lane] != chosen or (is_hidden and @far_vehicles[lane] != chosen)
}

// A vehicle that's rolling finishes its lap. If another took its place, wheels would jump over
// walnuts without cracking them.
fn Road.advance_vehicles(edit self) {
  if brings_new_wave(@phase) { @far_vehicles = @near_vehicles }
  if wave_at(:near, @phase) is some(wave) and (wave.is_waiting() or not is_in_sight(wave.from)) {
    @near_vehicles = @street.vehicles()
  }
}

fn Road.advance_spots(edit self, lane: LaneNumber, is_turn: Bool) {
  spec before = old @spots
  claim every other in 0..lane_count { other == lane or identical(@spots[other], before[other]) }
  claim every dash in 0..dash_count {
    follows(before[lane][dash], @spots[lane][dash], @street.has_walnut(lane, dash), is_turn)
      and gets_ready(before[lane][dash], self, lane, dash, is_turn)
  }

  for dash in 0..dash_count {
    invariant every later in dash..dash_count { @spots[lane][later] == before[lane][later] }

    (order, is_gap) = (@order_at(lane, dash, is_turn), @is_gap_at(lane, dash))
    @spots[lane][dash].advance(order, is_gap)
    if @touch_at(lane, dash) is some(touch) { @spots[lane][dash].receive(touch) }
  }
}

// A new street's crows come a bar early, and stand by. The turn clears the road, and then each lays
// its walnut at the usual time. One that's too late for that drops it from the air.
fn Road.order_at(self, lane: LaneNumber, dash: Dash, is_turn: Bool) -> Order {
  (spot, is_wanted) = (@spots[lane][dash], @street.has_walnut(lane, dash))
  if is_wanted and spot.has_walnut() and not is_turn { return :supply }
  if @coming is some(street) and street.has_walnut(lane, dash) {
    // It has no time to fly up again, so it answers a tap on the old street from where it stands.
    is_at_dash = pose(spot.errand, dash, @phase) == Pose { out: at_walnut, height: 0 }
    return if is_wanted and is_at_dash { :put_down } else { :stand_by }
  }

  if not is_wanted { return :clear }
  clock = @phase.red_clock() else return :supply
  if spot.errand != settled or not (turn_time <= clock <= lay_time(dash)) { return :supply }
  if clock == lay_time(dash) { :put_down } else { :stand_by }
}

fn Road.is_gap_at(self, lane: LaneNumber, dash: Dash) -> Bool {
  spot = dash_position(dash)
  not Place.all.any(place => {
    vehicle = @vehicle_in(place, lane)
    wave = wave_at(place, @phase) else return false
    vehicle != :closed and wave.covers(vehicle.wheelbase(), spot, spot)
  })
}

// What strikes the walnut on this dash as the tick begins, if anything does.
pub fn Road.touch_at(self, lane: LaneNumber, dash: Dash) -> Touch? {
  // A crack sounds exactly when a wheel meets a nut.
  claim (result is some(:crack(_)))
    == (@spots[lane][dash].has_walnut() and @has_wheel_on(lane, dash))

  // It's put down to the axle that's really there, whichever vehicle has been chosen since.
  claim if result is some(:crack(axle)) { @has_axle_on(axle, lane, dash) }

  // Only a crow that's standing at its walnut pecks or lays.
  claim if result is some(:peck | :lay) {
    pose(@spots[lane][dash].last_errand, dash, @phase) == Pose { out: at_walnut, height: 0 }
  }

  // And one that has settled never misses its time.
  claim if @spots[lane][dash].has_walnut() and @spots[lane][dash].last_errand == settled {
    (result is some(:peck)) == (@phase.red_clock() == peck_time(dash))
      and (result is some(:lay)) == (@phase.red_clock() == lay_time(dash))
  }

  spot = @spots[lane][dash]
  if not spot.has_walnut() { return none }
  for place in Place.all {
    wave = wave_at(place, @phase) else continue
    vehicle = @vehicle_in(place, lane)
    if vehicle.axles().find_where(lag => wave.axle(lag) == dash_position(dash)) is some(number) {
      return :crack(Axle { vehicle, number })
    }
  }

  if not spot.is_tended() { return none }
  clock = try @phase.red_clock()
  if clock == peck_time(dash) { :peck } else if clock == lay_time(dash) { :lay } else { none }
}

spec fn Road.has_wheel_on(self, lane: LaneNumber, dash: Dash) -> Bool {
  any place: Place {
    wave_at(place, @phase) is some(wave) and any lag in @vehicle_in(place, lane).axles() {
      wave.from - lag * stride == dash_position(dash)
    }
  }
}

spec fn Road.has_axle_on(self, axle: Axle, lane: LaneNumber, dash: Dash) -> Bool {
  lag = axle.vehicle.axles()[axle.number]
  any place: Place {
    @vehicle_in(place, lane) == axle.vehicle
      and wave_at(place, @phase) is some(wave)
      and wave.from - lag * stride == dash_position(dash)
  }
}

pub fn Road.strikes(self) -> List<Strike> {
  claim every strike in result { @touch_at(strike.lane, strike.dash) == strike.touch }
  claim every lane in 0..lane_count {
    every dash in 0..dash_count {
      if @touch_at(lane, dash) is some(touch) { result.has(Strike { lane, dash, touch }) }
    }
  }

  // Nothing is struck twice at once.
  claim every later in 0..result.size {
    every earlier in 0..later { result[earlier] != result[later] }
  }

  var strikes = List<Strike>()
  for lane in 0..lane_count {
    for dash in 0..dash_count {
      invariant every strike in strikes {
        strike.lane < lane or (strike.lane == lane and strike.dash < dash)
      }

      if @touch_at(lane, dash) is some(touch) { strikes.push(Strike { lane, dash, touch }) }
    }
  }

  strikes
}
