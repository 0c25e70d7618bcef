test "a second tap takes the walnut away again" (lane: LaneNumber, dash: Dash) {
  var street = Street {}
  street.toggle_walnut(lane, dash)
  expect street.has_walnut(lane, dash) and not street.is_bare()
  street.toggle_walnut(lane, dash)
  expect street == Street {}
}

test "sweeping takes the walnuts and leaves the rest" (street: Street) {
  var swept = street
  swept.sweep()
  expect swept.is_bare()
  expect swept.lanes.map(lane => lane.vehicle) == street.lanes.map(lane => lane.vehicle)
  expect Street { ..swept, lanes: street.lanes } == street
}
