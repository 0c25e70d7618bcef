import ../rules/road { Road }
import ../rules/street { Lane, Street }
import ../rules/traffic { Place, wave_at }

// A crow's wings reach 25 units from its middle, and its beak 22. A truck runs from 388 units
// behind its first axle to 28 ahead, and keeps at least 5 from either curb.
fn is_hit(crow: Crow, frame: Frame) -> Bool {
  Stance { x, y, .. } = crow.stance
  is_in_road = road_top + 5.0 < y + 22.0 and y - 22.0 < road_bottom - 5.0
  crow.height < 1.0 and is_in_road and Place.all.any(place => {
    wave = wave_at(place, frame.road.phase) else return false
    axle = blend(F64(wave.from), F64(wave.to), frame.progress)
    axle - 388.0 < x + 25.0 and x - 25.0 < axle + 28.0
  })
}

test "as it's drawn, no truck touches a crow, whenever its dash is tapped" (
  lane: LaneNumber,
  dash: Dash,
  tap_times: List<u8>,
) {
  var street = Street { lanes: [Lane { vehicle: :truck }; lane_count], green_time: :brief }
  street.toggle_walnut(lane, dash)
  var road = Road.starting(street)
  for time in 0..280 {
    for progress in [0.0, 0.3, 0.7, 1.0] {
      frame = Frame { road, progress, flashes: [], beats: 0.0, seconds: 0.0 }
      if crow_of(frame, lane, dash) is some(crow) { expect not is_hit(crow, frame) }
    }

    if tap_times.any(tap_time => Int(tap_time) + 10 == time) { street.toggle_walnut(lane, dash) }
    road = road.next(street, false)
  }
}
