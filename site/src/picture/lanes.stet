// The traffic in its lanes, and the light that it obeys.
import ../rules/signal { Light }
import ../rules/traffic { Place, stop_line, wave_at }
import ../rules/units { LaneNumber, lane_count }
import ./bodywork { draw_vehicle }
import ./colors { Color, green, night, orange, red, white }
import ./frame { Frame }
import ./layout { blend, lane_top, road_bottom, road_top, track_y }
import ./pen { Pen }

pub fn draw_traffic(pen: any Pen, frame: Frame) {
  for lane in 0..lane_count {
    if frame.road.vehicle_in(:near, lane) == :closed { draw_cones(pen, lane) }
    for place in Place.all {
      wave = wave_at(place, frame.road.phase) else continue
      vehicle = frame.road.vehicle_in(place, lane)
      x = blend(F64(wave.from), F64(wave.to), frame.progress)
      pen.at(x, track_y(lane), () => draw_vehicle(pen, vehicle, frame.beats))
    }
  }
}

fn draw_cones(pen: any Pen, lane: LaneNumber) {
  for across in [14.0, 33.0, 52.0] {
    pen.at(F64(stop_line) - 16.0, lane_top(lane) + across, () => {
      pen.box(-8.0, -8.0, 16.0, 16.0, orange.faded(0.5), corner: 3.0)
      pen.disc(0.0, 0.0, 6.5, orange)
      pen.ring(0.0, 0.0, 3.5, white, 1.8)
    })
  }
}

table color_of(light: Light) -> Color {
  :green => green
  :amber => Color(0xffb43d)
  :red   => red
}

pub fn draw_traffic_light(pen: any Pen, showing: Light) {
  (line, y) = (F64(stop_line) + 3.0, 58.0)
  pen.stroke("M-70 {y}H-48V{road_top - 16.0}", Color(0x55507c), 6.0)
  pen.box(-236.0, y - 33.0, 176.0, 66.0, Color(0x55507c), corner: 33.0)
  pen.box(-234.0, y - 31.0, 172.0, 62.0, night, corner: 31.0)
  for light in Light.all {
    (x, color) = (-202.0 + 54.0 * F64(Int(light)), color_of(light))
    pen.disc(x, y, 21.0, color.faded(if light == showing { 1.0 } else { 0.14 }))
    if light != showing { continue }
    pen.shining(() => {
      pen.glow(x, y, 85.0, 85.0, color.faded(0.6))
      pen.glow(x, y, 20.0, 20.0, white.faded(0.55))
      pen.glow(line - 70.0, road_top + 90.0, 170.0, 400.0, color.faded(0.24))
      pen.line(line, road_top + 8.0, line, road_bottom - 8.0, color.faded(0.55), 6.0)
    })
  }
}
