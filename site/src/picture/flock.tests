import ../rules/crows { reach_ahead, reach_back }
import ../rules/road { Road }
import ../rules/street { Lane, Street }
import ../rules/traffic { Place, wave_at }
import ./bodywork { draw_vehicle }
import ./tracing { Bounds, Paper, Sheet, solid_bounds }

with Paper = Sheet {}

fn is_in_road(drawn: Bounds) -> Bool { road_top < drawn.bottom and drawn.top < road_bottom }

// There's a truck in every lane, so nowhere between the curbs counts as safe.
fn is_hit(crow: Bounds, truck: Bounds, frame: Frame) -> Bool {
  is_in_road(crow) and Place.all.any(place => {
    wave = wave_at(place, frame.road.phase) else return false
    axle = blend(F64(wave.from), F64(wave.to), frame.progress)
    axle + truck.left < crow.right and crow.left < axle + truck.right
  })
}

// Measures one crow through a change of the lights, in each frame where it isn't above the traffic.
// If there's a turn, it's to a street with this one dash changed.
fn watch_crow(lane: LaneNumber, dash: Dash, tap_times: [Int], has_turn: Bool = false) {
  truck = solid_bounds(pen => draw_vehicle(pen, :truck, 0.0))
  var street = Street { lanes: [Lane { vehicle: :truck }; lane_count], green_time: :brief }
  street.toggle_walnut(lane, dash)
  var road = Road.starting(street)
  for time in 0..280 {
    for progress in [0.0, 0.3, 0.7, 1.0] {
      beats = (F64(road.phase.tick) + progress) / 8.0
      frame = Frame { road, progress, flashes: [], beats, seconds: (F64(time) + progress) / 16.0 }
      crow = crow_of(frame, lane, dash) else continue
      if crow.height == 1.0 { continue }
      drawn = solid_bounds(pen => draw_flock(pen, frame))
      expect not is_hit(drawn, truck, frame)

      // This is the room that `no_crow_is_hit` leaves for it.
      expect dash_x(dash) - F64(reach_back) <= drawn.left or not is_in_road(drawn)
      expect drawn.right <= dash_x(dash) + F64(reach_ahead) or not is_in_road(drawn)
    }

    if tap_times.has(time) { street.toggle_walnut(lane, dash) }
    var other = street
    other.toggle_walnut(lane, dash)
    bar = road.next_phase().bar
    if has_turn and road.phase.bar == :pecking_far and bar == :laying { street = other }
    coming = if has_turn and bar == :pecking_far { some(other) } else { none }
    road = road.next(street, false, coming: coming)
  }
}

test "as it's drawn, no truck touches a crow, whenever its dash is tapped" (
  lane: LaneNumber,
  dash: Dash,
  tap_times: List<u8>,
) {
  watch_crow(lane, dash, tap_times.map(time => Int(time) + 10))
}

test "nor one that comes or goes with the turn" (
  lane: LaneNumber,
  dash: Dash,
  tap_times: List<u8>,
) {
  watch_crow(lane, dash, tap_times.map(time => Int(time) + 10), has_turn: true)
}

test "a crow keeps clear as it lands and takes off, at any moment of the lights" {
  (lane, first_tap) = (each(0..lane_count), each(0..8))

  // With a tap every four ticks, it's always on its way up or down.
  watch_crow(lane, each(0, 15), List.filled_by(70, i => first_tap + 4 * i))
}

test "a crow that's sent away as a truck passes keeps its beak in, even if it's called back" {
  watch_crow(0, 0, [10])
  watch_crow(0, 0, [10, 11])
}

test "a crow that's sent for comes in above the traffic, with a walnut in its beak" {
  var road = Road.waiting(Street {}), street = Street {}
  street.toggle_walnut(2, 3)
  for _ in 0..3 { road = road.next(street, false) }
  crow = crow_of(Frame { road, progress: 0.5, flashes: [], beats: 0.0, seconds: 0.0 }, 2, 3)
  expect crow?.has_walnut == true and crow?.height == 1.0
}
