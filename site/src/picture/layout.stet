// Where things are in the picture. Along the street, x is the rules' own distance. Across it, y
// runs from the shops, over the road, to the stalls.
import ../rules/traffic { road_end, road_start }
import ../rules/units { Dash, LaneNumber, dash_position, lane_count }

pub const left = F64(road_start)
pub const right = F64(road_end)
pub const width = right - left
pub const height = 660.0

pub const lane_width = 66.0
pub const sidewalk_width = 52.0
pub const shopfronts = 116.0
pub const road_top = shopfronts + sidewalk_width
pub const road_width = lane_width * F64(lane_count)
pub const road_bottom = road_top + road_width
pub const stall_fronts = road_bottom + sidewalk_width

pub fn dash_x(dash: Dash) -> F64 { F64(dash_position(dash)) }
pub fn lane_top(lane: LaneNumber) -> F64 { road_top + F64(lane) * lane_width }

// The dashes run along one wheel track, and not down the middle, so that a tire meets each walnut.
pub fn track_y(lane: LaneNumber) -> F64 { lane_top(lane) + 46.0 }

// A number from 0 to 1 that looks random, but is the same each time for the same arguments.
pub fn scatter(item: Int, aspect: Int) -> F64 {
  ((F64(item) * 127.1 + F64(aspect) * 311.7).sin() * 43_758.5453).floor_mod(1.0)
}

pub fn blend(from: F64, to: F64, share: F64) -> F64 { from + (to - from) * share }
