// The street as it's written, and each way to change it.
import ./rules/music { Scale, Sign }
import ./rules/seeds { opening_street }
import ./rules/street { GreenTime, Tempo }
import ./rules/units { Dash, LaneNumber }
import ./rules/vehicles { Vehicle }

pub var street = opening_street()

pub fn toggle_walnut(lane: LaneNumber, dash: Dash) { @street.toggle_walnut(lane, dash) }
pub fn choose_vehicle(lane: LaneNumber, vehicle: Vehicle) { @street.lanes[lane].vehicle = vehicle }
pub fn choose_sign(dash: Dash, sign: Sign) { @street.signs[dash] = sign }
pub fn choose_scale(scale: Scale) { @street.scale = scale }
pub fn choose_green_time(green_time: GreenTime) { @street.green_time = green_time }
pub fn set_tempo(tempo: Tempo) { @street.tempo = tempo }
