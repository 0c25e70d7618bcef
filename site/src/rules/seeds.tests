import ./sample_routes { opening_street }

// The sixteenth notes of a lap on which a lane sounds, once the traffic is flowing.
fn sixteenths(lane: Lane) -> List<Int> {
  var ticks = List<Int>()
  for dash, has_walnut in lane.walnuts {
    if has_walnut {
      ticks.append(lane.vehicle.axles().map(lag => (4 * dash + lag) % 64))
    }
  }

  ticks.map(tick => tick / 2).sorted()
}

test "the opening street has a kick on every beat, and a clap on two and four" {
  street = opening_street()
  expect sixteenths(street.lanes[5]) == [0, 4, 8, 12, 16, 20, 24, 28]
  expect sixteenths(street.lanes[1]) == [4, 12, 20, 28]
}

test "it shows off a different vehicle in every lane" {
  vehicles = opening_street().lanes.map(lane => lane.vehicle)
  expect vehicles == [:scooter, :bus, :truck, :taxi, :bubble_car, :van]
}

test "every seeded street uses all its lanes, and has a kick on the downbeat" (seed: Int) {
  (street, _) = seeded_street(seed)
  expect street.lanes.all(lane => not sixteenths(lane).is_empty())
  expect street.has_walnut(5, 0)
}
