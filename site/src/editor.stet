// The street as it's written, and each way to change it.
import ./rules/seeds { opening_street }
import ./rules/units { Dash, LaneNumber }

pub var street = opening_street()

pub fn toggle_walnut(lane: LaneNumber, dash: Dash) { @street.toggle_walnut(lane, dash) }
