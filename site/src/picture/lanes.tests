import ../rules/road { Road }
import ../rules/street { Lane, Street, Swing }
import ../rules/timeline { Timeline }
import ../rules/vehicles { Vehicle }
import ./tracing { Paper, Sheet, bounds_of, marks_of }

with Paper = Sheet {}

// Four bars of green and four of red, from the first downbeat at time 0. A straight tick is
// 62,500 µs.
fn cycle_of(lane: LaneNumber, vehicle: Vehicle, swing: Swing = :straight) -> Timeline {
  var street = Street { lanes: [Lane { vehicle: :closed }; lane_count], green_time: :brief, swing }
  street.lanes[lane] = Lane.of(vehicle, "oooooooooooooooo")
  var timeline = Timeline(Road.starting(street), 120, -625_000)
  for _ in 0..265 { timeline.extend(street, 120, false) }
  timeline.forget_before(0)
  timeline
}

// Where the white hubs are drawn, along the line of a lane's dashes.
fn wheels(frame: Frame, lane: LaneNumber) -> List<F64> {
  marks_of(pen => draw_traffic(pen, frame))
    .filter(mark => mark.color == white and mark.radius == 0.0)
    .map(mark => bounds_of([mark]).middle())
    .filter(hub => hub.y == F64(214 + 66 * lane))
    .map(hub => hub.x)
    .sorted()
}

test "a walnut cracks at just those ticks when a wheel is drawn on it" {
  vehicle = Vehicle.all[each(0..Vehicle.all.size)]
  lane = Int(vehicle) % lane_count
  timeline = cycle_of(lane, vehicle, swing: each(Swing.straight, Swing.hard))
  for tick in timeline.ticks {
    on_dashes = wheels(Frame.of(timeline, tick.start, 0.0), lane)
      .filter(x => 0.0 <= x <= 900.0 and x.floor_mod(60.0) == 0.0)
    expect on_dashes == tick.strikes.filter(it => it.is_crack()).map(it => F64(60 * it.dash))
  }
}

test "between the ticks, all of a truck's wheels roll on at 240 units a second" {
  frame = Frame.of(cycle_of(2, :truck), 1_546_875, 0.0)
  behind_the_first = [
    360.0, 345.0, 330.0, 315.0, 300.0, 270.0, 240.0, 210.0, 180.0, 120.0, 60.0, 0.0,
  ]
  expect wheels(frame, 2) == behind_the_first.map(distance => 371.25 - distance)
}

test "on a swung street a wheel takes longer to reach the off-beat dash, and then makes that up" {
  timeline = cycle_of(2, :cart, swing: :hard)
  places = [500_000, 687_500, 875_000, 937_500, 1_000_000].flat_map(
    time => wheels(Frame.of(timeline, time, 0.0), 2)
  )
  expect places == [120.0, 150.0, 180.0, 210.0, 240.0]
}

test "the bus that's finishing its lap is drawn ahead of the van that was chosen" {
  var road = cycle_of(0, :bus).ticks[0].road, street = copy road.street
  street.lanes[0].vehicle = :van
  for _ in 0..60 { road = road.next(street, false) }
  frame = Frame { road, progress: 0.0, flashes: [], beats: 0.0, seconds: 0.0 }
  expect wheels(frame, 0) == [-180.0, -60.0, 660.0, 900.0]
}
