import ./layout { lane_top, lane_width, track_y }
import ./tracing { Paper, Sheet, solid_bounds }

test "each vehicle is drawn within its lane, and within the length that the rules give it"
    with Paper = Sheet {} {
  for vehicle in Vehicle.all.filter(it => it != :closed) {
    for beats in [0.0, 0.5, 1.0] {
      body = solid_bounds(pen => pen.at(0.0, track_y(0), () => draw_vehicle(pen, vehicle, beats)))
      expect -F64(vehicle.wheelbase() * stride + overhang) <= body.left
      expect body.right <= F64(overhang)
      expect lane_top(0) <= body.top and body.bottom <= lane_top(0) + lane_width
    }
  }
}
