// The measures that the street and the music share. Time is counted in ticks, which are
// thirty-second notes, and distance in the picture's own units, starting from the first dash.

pub const lane_count = 6
pub const dash_count = 16

pub const ticks_per_dash = 4
pub const ticks_per_beat = 8
pub const ticks_per_bar = 32

// How far rolling traffic goes in one tick.
pub const stride = 15
pub const dash_spacing = stride * ticks_per_dash

pub type LaneNumber = Int where 0 <= it < lane_count
pub type Dash = Int where 0 <= it < dash_count

pub const slowest_tempo = 70
pub const fastest_tempo = 160

// In beats a minute.
pub type Tempo = Int where slowest_tempo <= it <= fastest_tempo

pub fn dash_position(dash: Dash) -> Int { dash * dash_spacing }
